.desk { display: grid; grid-template: minmax(0, 1fr) auto / minmax(0, 1fr); height: 100%; }
.theater { display: flex; flex-direction: column; height: 100%; background: var(--theater); }
.floor { flex: 1; min-height: 0; }
