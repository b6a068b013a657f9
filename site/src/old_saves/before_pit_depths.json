{"details":{"title":"","reference":"","author":"","notes":""},"pipe":{"unit":"millimeters","diameter":400000,"wall":10000,"pitch":50000,"origin":0},"grid":{"rows":4,"columns":40,"readings":[10000,10000,10000,10000,10000,10000,10000,10000,10000,10000,10000,10000,10000,10000,10000,10000,10000,10000,10000,10000,10000,10000,10000,10000,10000,10000,10000,10000,10000,10000,10000,10000,10000,10000,10000,10000,10000,10000,10000,10000,10000,10000,10000,10000,10000,10000,10000,10000,10000,10000,10000,10000,10000,10000,10000,10000,10000,10000,10000,10000,10000,10000,10000,10000,10000,10000,10000,10000,10000,10000,10000,10000,10000,10000,10000,10000,10000,10000,10000,10000,10000,10000,10000,10000,10000,10000,10000,10000,8500,6000,5000,6000,8500,10000,10000,10000,10000,10000,10000,10000,10000,10000,10000,10000,10000,10000,10000,10000,10000,10000,10000,10000,10000,10000,10000,10000,10000,10000,10000,10000,10000,10000,10000,10000,10000,10000,10000,10000,10000,10000,10000,10000,10000,10000,10000,10000,10000,10000,10000,10000,10000,10000,10000,10000,10000,10000,10000,10000,10000,10000,10000,10000,10000,10000,10000,10000,10000,10000,10000,10000]},"marks":{"corrosion":[{"column":8,"row":2},{"column":9,"row":2},{"column":10,"row":2},{"column":11,"row":2},{"column":12,"row":2}],"weld":[],"long_seam":[],"doubtful":[],"selected":[]},"company":{"threshold":10,"spacing":{"along":{"walls":6000},"around":{"walls":6000}},"sleeves":{"margin":50000,"clearance":50000,"stock":[300000,750000]},"safety_factor":1390},"yield_strength":359000,"operating_pressure":10000}