{"checksum":"6ffd095193cae208eaf21ef66fc2ea2537c5870fbc416e3742e56c3dc81daf45","study":{"samples":["Assam","Ceylon","Keemun"],"judges":["Ann","Bo","Cy","Di","Ed"],"repeats":0,"alphabet":"0123456789","balanced":true,"random":"MDAwMDAwMDAwMDAwMDAwMw==","layout_digest":"2f7557467a0daf97edb3c8bdb69394b085ae343db589a56570843bf586b50f22","log":[{"stamp":{"by":"Dee","at":"1970-01-01T00:00:00.000Z"},"action":{"overrode_lock":["Ann","absent"]}},{"stamp":{"by":"Dee","at":"1970-01-01T00:00:00.000Z"},"action":{"overrode_lock":["Bo","absent"]}},{"stamp":{"by":"Dee","at":"1970-01-01T00:00:00.000Z"},"action":{"overrode_lock":["Cy","absent"]}},{"stamp":{"by":"Dee","at":"1970-01-01T00:00:00.000Z"},"action":{"overrode_lock":["Di","absent"]}}]}}
