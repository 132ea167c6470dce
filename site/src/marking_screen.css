li { flex-wrap: wrap; align-items: center }
.who { flex: 1 1 9rem }
.badge { align-self: center }
