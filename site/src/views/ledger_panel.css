header { flex-wrap: wrap }
.sum { margin-top: -0.4rem }
