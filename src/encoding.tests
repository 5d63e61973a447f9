expect decode(['S', 0xfc, 'd']) == "Süd"
expect decode("Süd") == "Süd"
