form { overflow-wrap: anywhere }
