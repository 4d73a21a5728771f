.ruler {
  position: relative;
  height: 28px;
  overflow: hidden;
  border-radius: 8px 8px 0 0;
  background: linear-gradient(90deg, #56386b, #1f2452 14%, #111a3a 45%, #16254d 74%, #3f5686 89%, #94684f);
}

.hour {
  position: absolute;
  padding-left: 6px;
  font-size: 11px;
  line-height: 28px;
  color: #e4ecff;
}

.hour-line {
  position: absolute;
  inset-block: 0;
  border-left: 1px solid var(--grid-line);
  pointer-events: none;
}
