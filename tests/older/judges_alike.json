{"checksum":"55efc6fadcb62b2949963850b882ffddcaeee01df6c5ba5c8b4e0a218f4900d5","study":{"samples":["Assam","Ceylon","Keemun"],"judges":["Işık","IŞIK"],"repeats":1,"alphabet":"0123456789","random":"MDAwMDAwMDAwMDAwMDAwMw==","layout_digest":"fbf4a55f9ce783fb3c4fcc3de4f7dff3b8e1344f55b25218b35a641c85ffa40f","log":[]}}
