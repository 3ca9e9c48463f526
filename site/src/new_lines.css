.new-line { display: grid; grid-template-columns: minmax(0, 1fr) 7.5rem auto; gap: 0.6rem; align-items: start }
.new-line > button { margin-top: 1.6rem }
