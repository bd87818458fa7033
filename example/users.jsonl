{"_id":"u1","name":"Ann Reyes","zip":"02134","joined":"2023-02-11","tags":["beta","admin"],"visits":{"2023-03-01":4,"2023-03-02":1}}
{"_id":"u2","name":"Bo Lind","zip":"10001","joined":"2023-07-30","tags":[],"visits":{}}
{"_id":"u3","name":"Cy Okafor","zip":94110,"joined":"2024-01-15","tags":["beta"],"phone":null}
{"_id":"u4","fullName":"Di Marsh","zip":"00501","joined":"2025-05-02","tags":[],"phone":"555-0101","visits":{"2025-05-02":9}}
{"_id":"u5","fullName":"Ed Novak","zip":"60614","joined":"2025-11-19","tags":[]}
