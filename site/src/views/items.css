.row-buttons { display: flex; justify-content: end; margin-block: -0.4rem }
.row-buttons button { margin: 0 }
