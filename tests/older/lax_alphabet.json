{"checksum":"f3cc74e7121d9c760d9a5d278791a6ab631c9d889527de50dfadec5492c52f90","study":{"samples":["Assam","Ceylon"],"judges":["Ann"],"repeats":1,"alphabet":"24א⠀🇩aа","random":"MDAwMDAwMDAwMDAwMDAwMA==","layout_digest":"8d6e8706dca88dde1afe29297089f7f24632c58c67e91ee372ce3673d437a259","log":[]}}
