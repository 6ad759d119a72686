{"checksum":"a7319c2ed2661d002aa31f8f905a24554554846ef10ea0d8f6592b37b8d69f8a","study":{"samples":["Lot 1","Lot 2","Lot 3","Lot 4","Lot 5","Lot 6","Lot 7","Lot 8","Lot 9","Lot 10","Lot 11","Lot 12","Lot 13","Lot 14","Lot 15","Lot 16","Lot 17","Lot 18","Lot 19","Lot 20","Lot 21","Lot 22","Lot 23","Lot 24","Lot 25","Lot 26","Lot 27","Lot 28","Lot 29","Lot 30","Lot 31","Lot 32","Lot 33","Lot 34","Lot 35","Lot 36","Lot 37","Lot 38","Lot 39","Lot 40","Lot 41","Lot 42","Lot 43","Lot 44","Lot 45","Lot 46","Lot 47","Lot 48","Lot 49","Lot 50","Lot 51","Lot 52","Lot 53","Lot 54","Lot 55","Lot 56","Lot 57","Lot 58","Lot 59","Lot 60","Lot 61","Lot 62","Lot 63","Lot 64","Lot 65","Lot 66","Lot 67","Lot 68","Lot 69","Lot 70","Lot 71","Lot 72","Lot 73","Lot 74","Lot 75","Lot 76","Lot 77","Lot 78","Lot 79","Lot 80","Lot 81","Lot 82","Lot 83","Lot 84","Lot 85","Lot 86","Lot 87","Lot 88","Lot 89","Lot 90","Lot 91"],"judges":["Ann"],"repeats":0,"alphabet":"0123456789","random":"MDAwMDAwMDAwMDAwMDAwMw==","layout_digest":"cf238f317028efc9784c60ae8f5866e2bec5a2e5ef63e0ca0ee53fe0af69e920","log":[]}}
