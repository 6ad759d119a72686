{"checksum":"7f5507768eb31d514a103d7dd372e901e35a11310b0d7666696612173ae257e3","study":{"samples":["Assam","Ceylon","Keemun"],"judges":["Ann","Bo","Cy","Di","Ed"],"repeats":2,"alphabet":"0123456789","balanced":true,"random":"MDAwMDAwMDAwMDAwMDAwMw==","layout_digest":"e43edbc33393febe2396e53e05de1d313538b50a4bc397ff3be5e04927efda3b","log":[{"stamp":{"by":"Dee","at":"1970-01-01T00:00:00.000Z"},"action":{"overrode_lock":["Ann","absent"]}},{"stamp":{"by":"Dee","at":"1970-01-01T00:00:00.000Z"},"action":{"overrode_lock":["Bo","absent"]}},{"stamp":{"by":"Dee","at":"1970-01-01T00:00:00.000Z"},"action":{"overrode_lock":["Cy","absent"]}},{"stamp":{"by":"Dee","at":"1970-01-01T00:00:00.000Z"},"action":{"overrode_lock":["Di","absent"]}}]}}
