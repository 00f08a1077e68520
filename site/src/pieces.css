.day-marks { display: flex; gap: min(3px, 0.5%); height: 6px }
.day-marks span {
  flex: 1;
  border-radius: 3px;
  background: color-mix(in srgb, var(--trial) 20%, transparent);
}
.day-marks .reached { background: var(--trial) }

.tally { gap: 0.15rem 0.8rem; font-size: 0.875rem }
