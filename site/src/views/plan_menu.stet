// Getting plans into and out of the page.
import browser
import icons { Icon }
import json
import uploads { FileButton }
import widgets/menus { Menu, MenuItem }
import widgets/toasts
import ../planner
import ../replacement { switch_to }
import ../rules/examples { Example }
import ../rules/plan { Plan }
import ../rules/report

action open_file(file: File) {
  queue if running

  text = await Files.read_text(file)
  match json.try_decode<Plan>(text else "") {
    some(plan) => switch_to(plan)
    none => toasts.show("That file isn't a plan that this page can use.", kind: :error)
  }
}

fn download() {
  Files.download(File([json.pretty(json.encode(planner.plan))], "night.json"))
}

action copy_report() {
  skip if running

  if await Clipboard.write(report.summary(planner.plan, planner.night)) {
    toasts.show("The report was copied.", kind: :success)
  } else {
    toasts.show("This browser wouldn't copy the report.", kind: :error)
  }
}

pub view PlanMenus() {
  <Menu class="ghost">
    view label() { <Icon name={icons.moon_star}/>"Examples" }
    for example in Example.all {
      <MenuItem on.click={switch_to(example.plan())}>{example.title}</MenuItem>
    }
  </Menu>
  if not replacement.earlier_plans.is_empty() {
    <Menu class="ghost">
      view label() { <Icon name={icons.history}/>"Earlier plans" }
      for position, plan in replacement.earlier_plans key position {
        <MenuItem on.click={switch_to(plan)}>
          <span class="headline">{report.headline(plan)}</span>
        </MenuItem>
      }
    </Menu>
  }
  <Menu class="ghost">
    view label() { <Icon name={icons.share}/>"Share" }
    <MenuItem on.click={copy_report()}>"Copy the morning report"</MenuItem>
    <MenuItem on.click={download()}>"Download the plan"</MenuItem>
  </Menu>
}

pub view OpenButton() {
  <FileButton
    class="ghost"
    accept=".json"
    multiple={false}
    on.files={for file in value { open_file(file) }}
  >
    <Icon name={icons.folder_open}/>"Open"
  </FileButton>
}
