{"checksum":"049f63a603e54d05e8694ef732504996f5e4b9c6bc1d6f0bc09fbec6533b7221","study":{"samples":["Assam","Ceylon","Keemun"],"judges":["Ann","Bo"],"repeats":2,"alphabet":"0123456789","random":"dGhlc2Ugc3RhbmQgaW4gZm9yIHJhbmRvbSBieXRlcw==","layout_digest":"f4b4ae1295173d2a20510299070d94bdbf26fe461a8e9176b67a02d7ecb63274","log":[{"stamp":{"by":"Dee","at":"1970-01-01T00:00:00.000Z"},"action":{"overrode_split":"working alone"}},{"stamp":{"by":"Dee","at":"1970-01-01T00:00:00.000Z"},"action":"took_filling_list"},{"stamp":{"by":"Dee","at":"1970-01-01T00:00:00.000Z"},"action":"took_labeling_list"},{"stamp":{"by":"Dee","at":"1970-01-01T00:00:00.000Z"},"action":{"scored":["Ann","941",7.500000]}},{"stamp":{"by":"Dee","at":"1970-01-01T00:00:00.000Z"},"action":{"locked":"Ann"}},{"stamp":{"by":"Dee","at":"1970-01-01T00:00:00.000Z"},"action":{"opened_groups":"Ann"}},{"stamp":{"by":"Dee","at":"1970-01-01T00:00:00.000Z"},"action":{"opened_identities":"Ann"}},{"stamp":{"by":"Dee","at":"1970-01-01T00:00:00.000Z"},"action":{"overrode_lock":["Bo","absent"]}}]}}
