{"checksum":"0048de9b8c846d5acae8ff2e31539113df53500b341fdc349724555e7efa9920","study":{"samples":["Assam","Ceylon","Keemun"],"judges":["Ann","Bo"],"repeats":1,"alphabet":"0123456789","random":"MDAwMDAwMDAwMDAwMDExOA==","layout_digest":"fe828241951a7d87197bb9c39a90e47f1f4dea9fcd6aa2737b6300a42385e25b","log":[{"stamp":{"by":"Ann","at":"1970-01-01T00:00:00.000Z"},"action":{"scored":["Ann","896",5.000000]}},{"stamp":{"by":"Ann","at":"1970-01-01T00:00:00.000Z"},"action":{"scored":["Ann","968",0.000001]}}]}}
