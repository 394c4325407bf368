{"title":"Old College","plan":{"ledger":{"people":[
{"name":"Ann","offer":1,"is_silent":false,"address":"","pursuits":[{"kind":"team","name":"Hockey, Cricket","years":[2]}]},
{"name":"Bob","offer":1,"is_silent":false,"address":"","pursuits":[{"kind":"team","name":"Tennis,Fives","years":[]}]},
{"name":"Cat","offer":0,"is_silent":false,"address":"","pursuits":[{"kind":"team","name":"Fives","years":[]}]},
{"name":"Dan","offer":0,"is_silent":false,"address":"","pursuits":[{"kind":"team","name":"Cricket","years":[]},{"kind":"team","name":"Tennis","years":[]}]}
],"writers":[null,null,0,1],"pinned":[],"forbidden":[],"withdrawn":[]}}}
