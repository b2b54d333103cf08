.settings { display: flex; flex-wrap: wrap; gap: 0.75rem 1.25rem; align-items: end }
label { flex: 0 1 10.5rem; min-width: 0 }
input:not([type=checkbox]) { width: 100% }
input:invalid { border-color: var(--destructive) }
.next { display: grid; justify-items: end; margin: 0 0 0 auto }
.next small { display: flex; gap: 0.35rem; align-items: center; color: var(--muted-foreground) }
.next .stamp { font-size: 1.4rem }
.filling { flex-basis: 100% }
.hint { margin-top: -0.6rem }
