{"title":"Thornmere College, Class of 1987","is_title_typed":true,"plan":{"ledger":{"people":[{"name":"Ann","offer":3,"is_silent":false,"address":"","pursuits":[{"kind":"staircase","name":"A","years":[1,2,3]},{"kind":"subject","name":"Law","years":[]}]},{"name":"Bob","offer":6,"is_silent":false,"address":"","pursuits":[{"kind":"staircase","name":"B","years":[]},{"kind":"choir","name":"Chapel","years":[]},{"kind":"subject","name":"Law","years":[]}]},{"name":"Cat","offer":6,"is_silent":false,"address":"","pursuits":[{"kind":"staircase","name":"C","years":[]},{"kind":"choir","name":"Chapel","years":[]},{"kind":"subject","name":"Art","years":[]}]},{"name":"Dan","offer":0,"is_silent":true,"address":"","pursuits":[{"kind":"staircase","name":"A","years":[1,2,3]},{"kind":"subject","name":"Law","years":[]}]},{"name":"Eve","offer":0,"is_silent":false,"address":"","pursuits":[{"kind":"staircase","name":"A","years":[1,2,3]},{"kind":"subject","name":"Art","years":[]}]},{"name":"Fay","offer":0,"is_silent":false,"address":"","pursuits":[{"kind":"staircase","name":"A","years":[1,2,3]},{"kind":"subject","name":"Art","years":[]}]}],"writers":[1,2,1,0,1,2],"pinned":[0],"forbidden":[[2,4]],"withdrawn":[[0,[4,5]]],"posted":[3]}},"handouts":{"pages":[[0,[{"name":"Dan","address":""},{"name":"Eve","address":""},{"name":"Fay","address":""}]],[1,[{"name":"Ann","address":""},{"name":"Cat","address":""}]],[2,[{"name":"Bob","address":""}]]]}}