{"details":{"title":"","reference":"","author":"","notes":""},"pipe":{"unit":"millimeters","diameter":323900,"wall":10000,"pitch":50000,"origin":0},"grid":{"rows":4,"columns":20,"readings":[10000,10000,10000,10000,10000,10000,10000,2000,10000,10000,10000,10000,10000,10000,10000,10000,10000,10000,10000,10000,10000,10000,10000,10000,10000,10000,10000,10000,10000,10000,10000,10000,10000,10000,10000,10000,10000,10000,10000,10000,10000,10000,10000,10000,10000,10000,10000,10000,10000,10000,5000,10000,10000,10000,10000,10000,10000,10000,10000,10000,10000,10000,10000,10000,10000,10000,10000,10000,10000,10000,10000,10000,10000,10000,10000,10000,10000,10000,10000,10000]},"marks":{"corrosion":[{"column":10,"row":2}],"weld":[],"doubtful":[],"selected":[{"column":10,"row":2}]},"company":{"threshold":10,"spacing":{"along":{"walls":6000},"around":{"walls":6000}},"sleeves":{"margin":50000,"clearance":50000,"stock":[280000]}}}