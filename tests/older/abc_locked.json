{"checksum":"6dbd7f9abc3e7242b582c6404cef7b8228bfd6e9e5f205024e5428053f28a132","study":{"samples":["A","B","C"],"judges":["Ann","Bo"],"repeats":1,"alphabet":"0123456789","random":"MDAwMDAwMDAwMDAwMDAwMw==","layout_digest":"fbf4a55f9ce783fb3c4fcc3de4f7dff3b8e1344f55b25218b35a641c85ffa40f","log":[{"stamp":{"by":"Ann","at":"1970-01-01T00:00:00.000Z"},"action":{"scored":["Ann","992",5.000000]}},{"stamp":{"by":"Ann","at":"1970-01-01T00:00:00.000Z"},"action":{"scored":["Ann","925",5.000000]}},{"stamp":{"by":"Ann","at":"1970-01-01T00:00:00.000Z"},"action":{"scored":["Ann","247",5.000000]}},{"stamp":{"by":"Ann","at":"1970-01-01T00:00:00.000Z"},"action":{"scored":["Ann","343",5.000000]}},{"stamp":{"by":"Ann","at":"1970-01-01T00:00:00.000Z"},"action":{"locked":"Ann"}}]}}
