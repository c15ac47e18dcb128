select { width: auto }
.control { display: flex; flex-wrap: wrap; align-items: center; gap: 4px 10px }
