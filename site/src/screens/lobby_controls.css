#link-warning, #seen-warning { color: var(--brass); text-wrap: balance; }
.setting { display: grid; gap: 0.5rem; }
.segmented { flex-wrap: wrap; }
