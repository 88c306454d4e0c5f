{"day":{"order":{"gone":[{"race":1,"gun":780,"start":{"id":110,"entries":[{"id":111,"fleet":"skiffs","laps":2}],"gap":0}},{"race":1,"gun":791,"start":{"id":120,"entries":[{"id":121,"fleet":"fireballs","laps":1}],"gap":0}},{"race":1,"gun":796,"start":{"id":130,"entries":[{"id":131,"fleet":"lasers","laps":2},{"id":132,"fleet":"toppers","laps":1}],"gap":0}},{"race":1,"gun":818,"start":{"id":140,"entries":[{"id":141,"fleet":"optimists","laps":1}],"gap":0}},{"race":4,"gun":1439,"start":{"id":322,"entries":[{"id":323,"fleet":"skiffs","laps":2}],"gap":0}}],"races":[{"number":1,"starts":[]},{"number":4,"starts":[{"id":324,"entries":[{"id":325,"fleet":"fireballs","laps":2}],"gap":5},{"id":326,"entries":[{"id":327,"fleet":"lasers","laps":2},{"id":329,"fleet":"toppers","laps":1}],"gap":0},{"id":330,"entries":[{"id":331,"fleet":"optimists","laps":1}],"gap":0}]}]},"hold":1439,"winds":{"first":"medium","shifts":[{"at":791,"wind":"light"},{"at":1439,"wind":"medium"}]}},"timepiece":{"real":100}}
