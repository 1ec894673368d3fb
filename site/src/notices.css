.alert { display: flex; align-items: center; justify-content: space-between; gap: 0.5rem; margin-bottom: 0.8rem; padding-block: 0.4rem }
p { margin: 0 }
button { flex: none }
