.family { width: min(14rem, 100%) }
