{"id":1,"userId":"u1","placedAt":"2023-03-01T09:30:00Z","items":[{"productId":2,"qty":3},{"productId":1,"qty":1}]}
{"id":2,"userId":"u4","placedAt":"2025-05-02T18:04:11Z","items":[{"productId":7,"qty":"two"}],"ship":{"city":"Holtsville"}}
