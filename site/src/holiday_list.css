.name { overflow-wrap: anywhere }
