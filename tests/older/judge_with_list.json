{"checksum":"4eccf39328f3964965bea86223ad02ffda8a2039ce43df615f78113d34c3ba7a","study":{"samples":["Assam","Ceylon","Keemun"],"judges":["Ayşe Yıldız","Bo"],"repeats":1,"alphabet":"0123456789","random":"MDAwMDAwMDAwMDAwMDAwMw==","layout_digest":"fbf4a55f9ce783fb3c4fcc3de4f7dff3b8e1344f55b25218b35a641c85ffa40f","log":[{"stamp":{"by":"AYŞE YILDIZ","at":"1970-01-01T00:00:00.000Z"},"action":{"overrode_split":"working alone"}},{"stamp":{"by":"AYŞE YILDIZ","at":"1970-01-01T00:00:00.000Z"},"action":"took_filling_list"}]}}
