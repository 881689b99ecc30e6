.row { flex-wrap: nowrap }
.name { white-space: normal; overflow-wrap: anywhere }
