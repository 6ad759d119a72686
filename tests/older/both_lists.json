{"checksum":"da161c55419a9cd0f59dd5c3be68503a959ee15cb3e01942b131b3e3b9abab56","study":{"samples":["Assam","Ceylon","Keemun"],"judges":["Ann","Bo"],"repeats":1,"alphabet":"0123456789","random":"MDAwMDAwMDAwMDAwMDAwMw==","layout_digest":"fbf4a55f9ce783fb3c4fcc3de4f7dff3b8e1344f55b25218b35a641c85ffa40f","log":[{"stamp":{"by":"Ayşe Yıldız","at":"1970-01-01T00:00:00.000Z"},"action":"took_filling_list"},{"stamp":{"by":"AYŞE YILDIZ","at":"1970-01-01T00:00:00.000Z"},"action":"took_labeling_list"}]}}
