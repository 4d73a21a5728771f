import ./fixtures { fresh_begun_or_ticked, random_plan }

test "a draft that isn't changed gives back its shot, and the space that it holds" (seed: u32) {
  plan = fresh_begun_or_ticked(random_plan(seed), seed)
  for shot in plan.shots {
    expect ShotDraft(shot).to_shot(plan) == shot
    expect ShotDraft(shot).held_earlier() == shot.held_earlier()
  }
}
