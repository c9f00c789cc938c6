/* One long name mustn't push the other columns out of view. */
.name { overflow-wrap: anywhere }
