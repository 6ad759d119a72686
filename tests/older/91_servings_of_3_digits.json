{"checksum":"43fabbff4ae5abe9945dd479aa0a9817d450d2c9741d86030bc1438da7b6061d","study":{"samples":["Assam"],"judges":["Ann"],"repeats":90,"alphabet":"0123456789","code_length":3,"random":"MDAwMDAwMDAwMDAwMDAwMw==","layout_digest":"66764753097fa88da022bf75d96e3d201f3aedd0ac4ba9df914f117d81efd1f1","log":[]}}
