{"checksum":"9ae2b564f7c107914dfc8cc19f79fbfd6e44dd18a077fe4c4b2691d7dd73764c","study":{"samples":["A","B","C"],"judges":["Ann","Bo"],"repeats":1,"alphabet":"0123456789","random":"MDAwMDAwMDAwMDAwMDAwMw==","layout_digest":"fbf4a55f9ce783fb3c4fcc3de4f7dff3b8e1344f55b25218b35a641c85ffa40f","log":[{"stamp":{"by":"Ann","at":"1970-01-01T00:00:00.000Z"},"action":{"scored":["Ann","992",5.000000]}},{"stamp":{"by":"Ann","at":"1970-01-01T00:00:00.000Z"},"action":{"scored":["Ann","925",5.000000]}},{"stamp":{"by":"Ann","at":"1970-01-01T00:00:00.000Z"},"action":{"scored":["Ann","247",5.000000]}},{"stamp":{"by":"Ann","at":"1970-01-01T00:00:00.000Z"},"action":{"scored":["Ann","343",5.000000]}},{"stamp":{"by":"Ann","at":"1970-01-01T00:00:00.000Z"},"action":{"locked":"Ann"}},{"stamp":{"by":"Dee","at":"1970-01-01T00:00:00.000Z"},"action":{"opened_groups":"Ann"}}]}}
