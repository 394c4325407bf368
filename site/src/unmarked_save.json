{"title":"Thornmere College, Class of 1987","plan":{"ledger":{"people":[{"name":"Miriam Abbott","offer":0,"is_silent":false,"address":"Ludlow","pursuits":[{"kind":"staircase","name":"K","years":[1]},{"kind":"staircase","name":"A","years":[3]},{"kind":"subject","name":"Economics","years":[]}]},{"name":"Tunde Adeyemi","offer":10,"is_silent":false,"address":"Norwich","pursuits":[{"kind":"staircase","name":"L","years":[1]},{"kind":"staircase","name":"B","years":[3]},{"kind":"boat","name":"Third VIII","years":[1,2]},{"kind":"choir","name":"Madrigal Singers","years":[3]},{"kind":"society","name":"Drama Society","years":[1]},{"kind":"subject","name":"Music","years":[]}]},{"name":"Fiona Aldous","offer":0,"is_silent":true,"address":"Glasgow","pursuits":[{"kind":"staircase","name":"G","years":[1,2]},{"kind":"boat","name":"First VIII","years":[1,2]},{"kind":"subject","name":"History","years":[]}]},{"name":"Rupert Ashby","offer":0,"is_silent":true,"address":"Norwich","pursuits":[{"kind":"staircase","name":"G","years":[1,2]},{"kind":"boat","name":"Third VIII","years":[2]},{"kind":"society","name":"Bell Ringers","years":[1]},{"kind":"subject","name":"Geography","years":[]}]},{"name":"Nasreen Aziz","offer":0,"is_silent":true,"address":"Wellington","pursuits":[{"kind":"staircase","name":"C","years":[1]},{"kind":"staircase","name":"D","years":[2]},{"kind":"staircase","name":"M","years":[3]},{"kind":"boat","name":"Second VIII","years":[1,2]},{"kind":"society","name":"Film Club","years":[1,2,3]},{"kind":"subject","name":"Law","years":[]}]},{"name":"Colin Bagshaw","offer":0,"is_silent":true,"address":"Lewes","pursuits":[{"kind":"staircase","name":"L","years":[1,2]},{"kind":"subject","name":"Music","years":[]}]},{"name":"Harriet Bell","offer":12,"is_silent":false,"address":"Dublin","pursuits":[{"kind":"staircase","name":"A","years":[1,2]},{"kind":"society","name":"Film Club","years":[2]},{"kind":"subject","name":"Economics","years":[]}]},{"name":"Dominic Birch","offer":0,"is_silent":true,"address":"Ely","pursuits":[{"kind":"staircase","name":"A","years":[1]},{"kind":"staircase","name":"N","years":[3]},{"kind":"team","name":"Hockey","years":[2,3]},{"kind":"subject","name":"History","years":[]}]},{"name":"Siobhán Boyle","offer":0,"is_silent":false,"address":"Whitby","pursuits":[{"kind":"staircase","name":"F","years":[1,2]},{"kind":"boat","name":"Third VIII","years":[1,2]},{"kind":"team","name":"Cricket","years":[2]},{"kind":"subject","name":"Physics","years":[]}]},{"name":"Neil Brandreth","offer":0,"is_silent":false,"address":"Truro","pursuits":[{"kind":"staircase","name":"P","years":[1]},{"kind":"staircase","name":"K","years":[2]},{"kind":"boat","name":"Third VIII","years":[2,3]},{"kind":"choir","name":"Madrigal Singers","years":[1,2]},{"kind":"society","name":"Drama Society","years":[1]},{"kind":"subject","name":"History","years":[]}]},{"name":"Tessa Calloway","offer":0,"is_silent":false,"address":"Ely","pursuits":[{"kind":"staircase","name":"E","years":[1,2]},{"kind":"boat","name":"Third VIII","years":[1,2]},{"kind":"choir","name":"Chapel Choir","years":[1,2,3]},{"kind":"society","name":"Debating","years":[2,3]},{"kind":"subject","name":"Music","years":[]}]},{"name":"Winston Campbell","offer":0,"is_silent":false,"address":"Toronto","pursuits":[{"kind":"staircase","name":"B","years":[1]},{"kind":"staircase","name":"E","years":[2]},{"kind":"choir","name":"Madrigal Singers","years":[1,2]},{"kind":"team","name":"Hockey","years":[2]},{"kind":"society","name":"Film Club","years":[1]},{"kind":"subject","name":"Classics","years":[]}]},{"name":"Alison Carmody","offer":0,"is_silent":false,"address":"Ely","pursuits":[{"kind":"staircase","name":"H","years":[1]},{"kind":"staircase","name":"F","years":[2]},{"kind":"choir","name":"Chapel Choir","years":[1]},{"kind":"society","name":"Bell Ringers","years":[1]},{"kind":"subject","name":"History","years":[]}]},{"name":"Raymond Chan","offer":8,"is_silent":false,"address":"Hexham","pursuits":[{"kind":"staircase","name":"L","years":[1]},{"kind":"staircase","name":"B","years":[2]},{"kind":"staircase","name":"H","years":[3]},{"kind":"choir","name":"Chapel Choir","years":[1]},{"kind":"team","name":"Cricket","years":[1,2,3]},{"kind":"society","name":"Film Club","years":[1,2]},{"kind":"subject","name":"Classics","years":[]}]},{"name":"Judith Cleary","offer":0,"is_silent":true,"address":"Ludlow","pursuits":[{"kind":"staircase","name":"B","years":[1]},{"kind":"staircase","name":"L","years":[2]},{"kind":"staircase","name":"H","years":[3]},{"kind":"subject","name":"Music","years":[]}]},{"name":"Giles Corbett","offer":0,"is_silent":true,"address":"Melbourne","pursuits":[{"kind":"staircase","name":"K","years":[1,2]},{"kind":"team","name":"Croquet","years":[1]},{"kind":"subject","name":"Geography","years":[]}]},{"name":"Bridget Dacre","offer":0,"is_silent":false,"address":"Leeds","pursuits":[{"kind":"staircase","name":"F","years":[1]},{"kind":"staircase","name":"G","years":[2]},{"kind":"society","name":"Drama Society","years":[3]},{"kind":"subject","name":"Music","years":[]}]},{"name":"Anil Desai","offer":0,"is_silent":false,"address":"Toronto","pursuits":[{"kind":"staircase","name":"H","years":[1]},{"kind":"staircase","name":"A","years":[2]},{"kind":"staircase","name":"D","years":[3]},{"kind":"society","name":"Drama Society","years":[3]},{"kind":"subject","name":"Physics","years":[]}]},{"name":"Philippa Doyle","offer":0,"is_silent":true,"address":"Bristol","pursuits":[{"kind":"staircase","name":"L","years":[1]},{"kind":"staircase","name":"K","years":[2]},{"kind":"boat","name":"Second VIII","years":[1,2,3]},{"kind":"society","name":"Debating","years":[1,2,3]},{"kind":"subject","name":"Physics","years":[]}]},{"name":"Martin Drabble","offer":0,"is_silent":false,"address":"Dublin","pursuits":[{"kind":"staircase","name":"L","years":[1]},{"kind":"staircase","name":"G","years":[2]},{"kind":"team","name":"Hockey","years":[2]},{"kind":"society","name":"Drama Society","years":[1,2,3]},{"kind":"subject","name":"English","years":[]}]},{"name":"Carys Edwards","offer":9,"is_silent":false,"address":"Belfast","pursuits":[{"kind":"staircase","name":"P","years":[1,2]},{"kind":"society","name":"Debating","years":[1,2,3]},{"kind":"subject","name":"Classics","years":[]}]},{"name":"Hugh Ellery","offer":0,"is_silent":false,"address":"London","pursuits":[{"kind":"staircase","name":"P","years":[1]},{"kind":"staircase","name":"K","years":[3]},{"kind":"boat","name":"First VIII","years":[3]},{"kind":"team","name":"Croquet","years":[3]},{"kind":"subject","name":"Physics","years":[]}]},{"name":"Naomi Engel","offer":0,"is_silent":true,"address":"London","pursuits":[{"kind":"staircase","name":"N","years":[1]},{"kind":"staircase","name":"K","years":[2]},{"kind":"society","name":"Film Club","years":[1,2]},{"kind":"subject","name":"History","years":[]}]},{"name":"Duncan Farquhar","offer":0,"is_silent":false,"address":"Glasgow","pursuits":[{"kind":"staircase","name":"B","years":[1]},{"kind":"staircase","name":"H","years":[2]},{"kind":"subject","name":"Medicine","years":[]}]},{"name":"Lucia Ferraro","offer":0,"is_silent":true,"address":"Belfast","pursuits":[{"kind":"staircase","name":"E","years":[1]},{"kind":"staircase","name":"C","years":[2]},{"kind":"staircase","name":"M","years":[3]},{"kind":"team","name":"Hockey","years":[3]},{"kind":"subject","name":"Engineering","years":[]}]},{"name":"Adrian Finch","offer":0,"is_silent":false,"address":"Kendal","pursuits":[{"kind":"staircase","name":"J","years":[1]},{"kind":"staircase","name":"P","years":[2]},{"kind":"society","name":"Debating","years":[2]},{"kind":"subject","name":"Economics","years":[]}]},{"name":"Rosalind Frayne","offer":0,"is_silent":false,"address":"Kendal","pursuits":[{"kind":"staircase","name":"D","years":[1,2]},{"kind":"subject","name":"Classics","years":[]}]},{"name":"Kieran Gallagher","offer":0,"is_silent":true,"address":"Whitby","pursuits":[{"kind":"staircase","name":"F","years":[1]},{"kind":"staircase","name":"L","years":[2]},{"kind":"staircase","name":"D","years":[3]},{"kind":"subject","name":"Medicine","years":[]}]},{"name":"Meera Ghosh","offer":10,"is_silent":false,"address":"Singapore","pursuits":[{"kind":"staircase","name":"G","years":[1]},{"kind":"staircase","name":"B","years":[2]},{"kind":"team","name":"Croquet","years":[1,2]},{"kind":"society","name":"Drama Society","years":[1]},{"kind":"subject","name":"Economics","years":[]}]},{"name":"Simon Goodall","offer":0,"is_silent":true,"address":"Cardiff","pursuits":[{"kind":"staircase","name":"J","years":[1,2]},{"kind":"subject","name":"History","years":[]}]},{"name":"Imogen Grey","offer":0,"is_silent":false,"address":"Belfast","pursuits":[{"kind":"staircase","name":"J","years":[1]},{"kind":"staircase","name":"F","years":[2]},{"kind":"society","name":"Debating","years":[1,2]},{"kind":"subject","name":"Music","years":[]}]},{"name":"Yusuf Haddad","offer":0,"is_silent":false,"address":"Lewes","pursuits":[{"kind":"staircase","name":"B","years":[1,2]},{"kind":"choir","name":"Chapel Choir","years":[2,3]},{"kind":"subject","name":"Physics","years":[]}]},{"name":"Penny Halloran","offer":0,"is_silent":false,"address":"Ely","pursuits":[{"kind":"staircase","name":"L","years":[1]},{"kind":"staircase","name":"G","years":[2]},{"kind":"boat","name":"First VIII","years":[2,3]},{"kind":"society","name":"Drama Society","years":[2,3]},{"kind":"subject","name":"History","years":[]}]},{"name":"Clive Hartnell","offer":0,"is_silent":false,"address":"Leeds","pursuits":[{"kind":"staircase","name":"G","years":[1]},{"kind":"staircase","name":"A","years":[2]},{"kind":"staircase","name":"J","years":[3]},{"kind":"subject","name":"Economics","years":[]}]},{"name":"Beatrice Holt","offer":0,"is_silent":false,"address":"Toronto","pursuits":[{"kind":"staircase","name":"M","years":[1]},{"kind":"staircase","name":"C","years":[2]},{"kind":"society","name":"Film Club","years":[1,2]},{"kind":"subject","name":"Economics","years":[]}]},{"name":"Gareth Howells","offer":8,"is_silent":false,"address":"Toronto","pursuits":[{"kind":"staircase","name":"F","years":[1]},{"kind":"staircase","name":"G","years":[2]},{"kind":"boat","name":"First VIII","years":[1,2]},{"kind":"society","name":"Drama Society","years":[1]},{"kind":"subject","name":"Medicine","years":[]}]},{"name":"Wendy Ingram","offer":0,"is_silent":false,"address":"Belfast","pursuits":[{"kind":"staircase","name":"D","years":[1]},{"kind":"staircase","name":"A","years":[3]},{"kind":"boat","name":"Second VIII","years":[2]},{"kind":"team","name":"Croquet","years":[2,3]},{"kind":"society","name":"Bell Ringers","years":[1,2,3]},{"kind":"subject","name":"Medicine","years":[]}]},{"name":"Ravi Iyer","offer":0,"is_silent":false,"address":"York","pursuits":[{"kind":"staircase","name":"J","years":[1,2]},{"kind":"society","name":"Film Club","years":[2,3]},{"kind":"subject","name":"Medicine","years":[]}]},{"name":"Caroline Jessop","offer":0,"is_silent":false,"address":"Bristol","pursuits":[{"kind":"staircase","name":"K","years":[1]},{"kind":"staircase","name":"P","years":[2]},{"kind":"team","name":"Hockey","years":[3]},{"kind":"subject","name":"Medicine","years":[]}]},{"name":"Owen Judd","offer":0,"is_silent":true,"address":"York","pursuits":[{"kind":"staircase","name":"N","years":[1]},{"kind":"staircase","name":"D","years":[2]},{"kind":"choir","name":"Chapel Choir","years":[3]},{"kind":"subject","name":"Geography","years":[]}]},{"name":"Marta Kaminska","offer":9,"is_silent":false,"address":"Norwich","pursuits":[{"kind":"staircase","name":"N","years":[1]},{"kind":"staircase","name":"M","years":[2]},{"kind":"boat","name":"Third VIII","years":[1,2]},{"kind":"choir","name":"Chapel Choir","years":[2,3]},{"kind":"subject","name":"Classics","years":[]}]},{"name":"Stuart Keel","offer":0,"is_silent":false,"address":"Ely","pursuits":[{"kind":"staircase","name":"M","years":[1]},{"kind":"staircase","name":"J","years":[3]},{"kind":"team","name":"Hockey","years":[1,2]},{"kind":"society","name":"Drama Society","years":[1,2]},{"kind":"subject","name":"Engineering","years":[]}]},{"name":"Deborah Kemp","offer":0,"is_silent":false,"address":"Leeds","pursuits":[{"kind":"staircase","name":"J","years":[1]},{"kind":"staircase","name":"K","years":[2]},{"kind":"boat","name":"First VIII","years":[2]},{"kind":"choir","name":"Chapel Choir","years":[3]},{"kind":"society","name":"Drama Society","years":[2]},{"kind":"subject","name":"Economics","years":[]}]},{"name":"Tariq Khan","offer":0,"is_silent":false,"address":"London","pursuits":[{"kind":"staircase","name":"N","years":[1,2]},{"kind":"subject","name":"History","years":[]}]},{"name":"Frances Lacey","offer":0,"is_silent":false,"address":"Cardiff","pursuits":[{"kind":"staircase","name":"M","years":[1]},{"kind":"staircase","name":"A","years":[2]},{"kind":"subject","name":"Music","years":[]}]},{"name":"Piers Langdon","offer":0,"is_silent":true,"address":"Lisbon","pursuits":[{"kind":"staircase","name":"B","years":[1]},{"kind":"staircase","name":"J","years":[3]},{"kind":"subject","name":"Geography","years":[]}]},{"name":"Grace Leung","offer":0,"is_silent":false,"address":"Bath","pursuits":[{"kind":"staircase","name":"K","years":[1]},{"kind":"staircase","name":"D","years":[2]},{"kind":"team","name":"Hockey","years":[1,2,3]},{"kind":"subject","name":"Law","years":[]}]},{"name":"Anders Lindqvist","offer":0,"is_silent":false,"address":"Singapore","pursuits":[{"kind":"staircase","name":"C","years":[1]},{"kind":"staircase","name":"F","years":[3]},{"kind":"subject","name":"English","years":[]}]},{"name":"Nicola Lovell","offer":0,"is_silent":false,"address":"Singapore","pursuits":[{"kind":"staircase","name":"E","years":[1]},{"kind":"staircase","name":"H","years":[2]},{"kind":"staircase","name":"B","years":[3]},{"kind":"society","name":"Bell Ringers","years":[1,2,3]},{"kind":"subject","name":"Physics","years":[]}]},{"name":"Alasdair Mackay","offer":6,"is_silent":false,"address":"Lisbon","pursuits":[{"kind":"staircase","name":"D","years":[1]},{"kind":"staircase","name":"L","years":[2]},{"kind":"boat","name":"First VIII","years":[1,2]},{"kind":"society","name":"Drama Society","years":[1,2]},{"kind":"subject","name":"Geography","years":[]}]},{"name":"Joanna Marsh","offer":0,"is_silent":false,"address":"Dublin","pursuits":[{"kind":"staircase","name":"A","years":[1]},{"kind":"staircase","name":"B","years":[2]},{"kind":"staircase","name":"K","years":[3]},{"kind":"choir","name":"Madrigal Singers","years":[2,3]},{"kind":"team","name":"Hockey","years":[1,2,3]},{"kind":"society","name":"Drama Society","years":[3]},{"kind":"subject","name":"Physics","years":[]}]},{"name":"Kwame Mensah","offer":0,"is_silent":false,"address":"York","pursuits":[{"kind":"staircase","name":"F","years":[1]},{"kind":"staircase","name":"J","years":[2]},{"kind":"society","name":"Debating","years":[1,2]},{"kind":"subject","name":"English","years":[]}]},{"name":"Hilary Mott","offer":0,"is_silent":false,"address":"Wellington","pursuits":[{"kind":"staircase","name":"K","years":[1,2]},{"kind":"choir","name":"Madrigal Singers","years":[2]},{"kind":"society","name":"Drama Society","years":[1,2]},{"kind":"subject","name":"Economics","years":[]}]},{"name":"Julian Naylor","offer":0,"is_silent":false,"address":"Ludlow","pursuits":[{"kind":"staircase","name":"E","years":[1]},{"kind":"staircase","name":"J","years":[2]},{"kind":"boat","name":"Third VIII","years":[3]},{"kind":"team","name":"Cricket","years":[1,2,3]},{"kind":"subject","name":"Physics","years":[]}]},{"name":"Keiko Nomura","offer":0,"is_silent":false,"address":"Edinburgh","pursuits":[{"kind":"staircase","name":"A","years":[1]},{"kind":"staircase","name":"N","years":[2]},{"kind":"boat","name":"First VIII","years":[1,2]},{"kind":"subject","name":"Geography","years":[]}]},{"name":"Patrick O'Dowd","offer":0,"is_silent":false,"address":"Toronto","pursuits":[{"kind":"staircase","name":"K","years":[1]},{"kind":"staircase","name":"M","years":[2]},{"kind":"staircase","name":"F","years":[3]},{"kind":"choir","name":"Madrigal Singers","years":[3]},{"kind":"society","name":"Drama Society","years":[1,2]},{"kind":"subject","name":"Economics","years":[]}]},{"name":"Adaeze Okafor","offer":10,"is_silent":false,"address":"Kendal","pursuits":[{"kind":"staircase","name":"P","years":[1]},{"kind":"staircase","name":"D","years":[2]},{"kind":"staircase","name":"K","years":[3]},{"kind":"boat","name":"Second VIII","years":[1,2]},{"kind":"choir","name":"Chapel Choir","years":[3]},{"kind":"society","name":"Debating","years":[2]},{"kind":"subject","name":"Geography","years":[]}]},{"name":"Toby Orme","offer":0,"is_silent":false,"address":"Lewes","pursuits":[{"kind":"staircase","name":"K","years":[1]},{"kind":"staircase","name":"E","years":[2]},{"kind":"subject","name":"Law","years":[]}]},{"name":"Eleni Pappas","offer":0,"is_silent":false,"address":"Whitby","pursuits":[{"kind":"staircase","name":"M","years":[1,2]},{"kind":"boat","name":"Second VIII","years":[1,2]},{"kind":"society","name":"Film Club","years":[1,2,3]},{"kind":"subject","name":"Physics","years":[]}]},{"name":"Graham Peake","offer":0,"is_silent":true,"address":"Edinburgh","pursuits":[{"kind":"staircase","name":"D","years":[1]},{"kind":"staircase","name":"P","years":[2]},{"kind":"choir","name":"Chapel Choir","years":[1]},{"kind":"subject","name":"Music","years":[]}]},{"name":"Verity Penrose","offer":0,"is_silent":false,"address":"Singapore","pursuits":[{"kind":"staircase","name":"B","years":[1]},{"kind":"staircase","name":"D","years":[3]},{"kind":"boat","name":"First VIII","years":[1,2,3]},{"kind":"choir","name":"Chapel Choir","years":[1,2,3]},{"kind":"society","name":"Bell Ringers","years":[2]},{"kind":"subject","name":"Classics","years":[]}]},{"name":"Marcus Pryce","offer":0,"is_silent":false,"address":"Kendal","pursuits":[{"kind":"staircase","name":"H","years":[1]},{"kind":"staircase","name":"M","years":[2]},{"kind":"staircase","name":"C","years":[3]},{"kind":"subject","name":"Medicine","years":[]}]},{"name":"Maeve Quinlan","offer":0,"is_silent":true,"address":"Lewes","pursuits":[{"kind":"staircase","name":"G","years":[1,2]},{"kind":"subject","name":"Classics","years":[]}]},{"name":"Imran Rahman","offer":0,"is_silent":false,"address":"Glasgow","pursuits":[{"kind":"staircase","name":"J","years":[1]},{"kind":"staircase","name":"N","years":[2]},{"kind":"team","name":"Cricket","years":[1]},{"kind":"society","name":"Debating","years":[2,3]},{"kind":"subject","name":"Music","years":[]}]},{"name":"Sally Redfern","offer":0,"is_silent":false,"address":"Glasgow","pursuits":[{"kind":"staircase","name":"P","years":[1]},{"kind":"staircase","name":"L","years":[3]},{"kind":"choir","name":"Madrigal Singers","years":[2]},{"kind":"subject","name":"Physics","years":[]}]},{"name":"Daniel Roth","offer":9,"is_silent":false,"address":"Sheffield","pursuits":[{"kind":"staircase","name":"M","years":[1]},{"kind":"staircase","name":"N","years":[3]},{"kind":"boat","name":"First VIII","years":[2]},{"kind":"choir","name":"Madrigal Singers","years":[3]},{"kind":"society","name":"Debating","years":[2,3]},{"kind":"subject","name":"Music","years":[]}]},{"name":"Catriona Rourke","offer":0,"is_silent":true,"address":"Whitby","pursuits":[{"kind":"staircase","name":"E","years":[1]},{"kind":"staircase","name":"H","years":[3]},{"kind":"subject","name":"Engineering","years":[]}]},{"name":"Edmund Sayle","offer":0,"is_silent":true,"address":"York","pursuits":[{"kind":"staircase","name":"B","years":[1]},{"kind":"staircase","name":"F","years":[2]},{"kind":"staircase","name":"N","years":[3]},{"kind":"society","name":"Bell Ringers","years":[1,2]},{"kind":"subject","name":"Geography","years":[]}]},{"name":"Priya Shah","offer":0,"is_silent":false,"address":"Leeds","pursuits":[{"kind":"staircase","name":"C","years":[1]},{"kind":"staircase","name":"K","years":[2]},{"kind":"boat","name":"Second VIII","years":[1,2]},{"kind":"choir","name":"Chapel Choir","years":[2]},{"kind":"society","name":"Bell Ringers","years":[1]},{"kind":"subject","name":"Geography","years":[]}]},{"name":"Howard Slade","offer":0,"is_silent":true,"address":"Whitby","pursuits":[{"kind":"staircase","name":"K","years":[1]},{"kind":"staircase","name":"J","years":[2]},{"kind":"boat","name":"First VIII","years":[3]},{"kind":"society","name":"Film Club","years":[1]},{"kind":"subject","name":"Geography","years":[]}]},{"name":"Inês Soares","offer":0,"is_silent":true,"address":"Sheffield","pursuits":[{"kind":"staircase","name":"M","years":[1]},{"kind":"staircase","name":"D","years":[2]},{"kind":"subject","name":"Classics","years":[]}]},{"name":"Robin Stannard","offer":0,"is_silent":false,"address":"Ludlow","pursuits":[{"kind":"staircase","name":"C","years":[1]},{"kind":"staircase","name":"H","years":[2]},{"kind":"choir","name":"Chapel Choir","years":[1,2]},{"kind":"subject","name":"Classics","years":[]}]},{"name":"Gillian Swift","offer":0,"is_silent":false,"address":"Wellington","pursuits":[{"kind":"staircase","name":"N","years":[1,2]},{"kind":"subject","name":"English","years":[]}]},{"name":"Lawrence Tan","offer":0,"is_silent":false,"address":"Glasgow","pursuits":[{"kind":"staircase","name":"G","years":[1]},{"kind":"staircase","name":"C","years":[2]},{"kind":"team","name":"Hockey","years":[1,2]},{"kind":"society","name":"Bell Ringers","years":[3]},{"kind":"subject","name":"History","years":[]}]},{"name":"Annabel Thorne","offer":0,"is_silent":false,"address":"Singapore","pursuits":[{"kind":"staircase","name":"E","years":[1]},{"kind":"staircase","name":"M","years":[3]},{"kind":"team","name":"Hockey","years":[1,2]},{"kind":"society","name":"Debating","years":[1,2]},{"kind":"subject","name":"History","years":[]}]},{"name":"Keith Tolley","offer":0,"is_silent":true,"address":"Kendal","pursuits":[{"kind":"staircase","name":"B","years":[1]},{"kind":"staircase","name":"D","years":[3]},{"kind":"subject","name":"Medicine","years":[]}]},{"name":"Ruth Trevelyan","offer":10,"is_silent":false,"address":"Glasgow","pursuits":[{"kind":"staircase","name":"C","years":[1]},{"kind":"staircase","name":"E","years":[2]},{"kind":"subject","name":"Engineering","years":[]}]},{"name":"Barnaby Tuck","offer":0,"is_silent":false,"address":"Whitby","pursuits":[{"kind":"staircase","name":"P","years":[1,2]},{"kind":"subject","name":"Economics","years":[]}]},{"name":"Helen Underhill","offer":0,"is_silent":false,"address":"Sheffield","pursuits":[{"kind":"staircase","name":"G","years":[1]},{"kind":"staircase","name":"A","years":[2]},{"kind":"society","name":"Bell Ringers","years":[1,2]},{"kind":"subject","name":"History","years":[]}]},{"name":"Nigel Upton","offer":0,"is_silent":false,"address":"Truro","pursuits":[{"kind":"staircase","name":"D","years":[1]},{"kind":"staircase","name":"A","years":[3]},{"kind":"choir","name":"Madrigal Singers","years":[2,3]},{"kind":"society","name":"Bell Ringers","years":[2]},{"kind":"subject","name":"Physics","years":[]}]},{"name":"Saskia Vance","offer":0,"is_silent":false,"address":"Belfast","pursuits":[{"kind":"staircase","name":"C","years":[1]},{"kind":"staircase","name":"L","years":[2]},{"kind":"boat","name":"Third VIII","years":[1]},{"kind":"choir","name":"Chapel Choir","years":[1]},{"kind":"team","name":"Hockey","years":[1,2]},{"kind":"society","name":"Bell Ringers","years":[3]},{"kind":"subject","name":"Music","years":[]}]},{"name":"Matteo Verdi","offer":0,"is_silent":false,"address":"Sheffield","pursuits":[{"kind":"staircase","name":"J","years":[1,2]},{"kind":"boat","name":"Third VIII","years":[2,3]},{"kind":"society","name":"Film Club","years":[1,2]},{"kind":"subject","name":"Medicine","years":[]}]},{"name":"Louise Vickery","offer":0,"is_silent":true,"address":"Lewes","pursuits":[{"kind":"staircase","name":"B","years":[1]},{"kind":"staircase","name":"N","years":[2]},{"kind":"boat","name":"Second VIII","years":[2,3]},{"kind":"subject","name":"Classics","years":[]}]},{"name":"Jeremy Wade","offer":0,"is_silent":true,"address":"Melbourne","pursuits":[{"kind":"staircase","name":"G","years":[1]},{"kind":"staircase","name":"B","years":[3]},{"kind":"team","name":"Hockey","years":[1,2,3]},{"kind":"society","name":"Debating","years":[1,2,3]},{"kind":"subject","name":"Economics","years":[]}]},{"name":"Bronwen Walters","offer":0,"is_silent":false,"address":"Ely","pursuits":[{"kind":"staircase","name":"N","years":[1,2]},{"kind":"boat","name":"Second VIII","years":[1,2,3]},{"kind":"team","name":"Croquet","years":[1]},{"kind":"society","name":"Drama Society","years":[1,2]},{"kind":"subject","name":"Medicine","years":[]}]},{"name":"Felix Weiss","offer":0,"is_silent":false,"address":"Sheffield","pursuits":[{"kind":"staircase","name":"C","years":[1,2]},{"kind":"subject","name":"Engineering","years":[]}]},{"name":"Camilla Whitlock","offer":0,"is_silent":true,"address":"Kendal","pursuits":[{"kind":"staircase","name":"B","years":[1]},{"kind":"staircase","name":"E","years":[2]},{"kind":"choir","name":"Madrigal Singers","years":[3]},{"kind":"subject","name":"Classics","years":[]}]},{"name":"Desmond Wilde","offer":8,"is_silent":false,"address":"Lisbon","pursuits":[{"kind":"staircase","name":"P","years":[1]},{"kind":"staircase","name":"G","years":[2]},{"kind":"staircase","name":"B","years":[3]},{"kind":"boat","name":"First VIII","years":[2]},{"kind":"society","name":"Debating","years":[1]},{"kind":"subject","name":"Economics","years":[]}]},{"name":"Janet Winslow","offer":0,"is_silent":true,"address":"Belfast","pursuits":[{"kind":"staircase","name":"M","years":[1]},{"kind":"staircase","name":"B","years":[2]},{"kind":"boat","name":"First VIII","years":[1,2]},{"kind":"team","name":"Cricket","years":[2,3]},{"kind":"society","name":"Film Club","years":[1,2]},{"kind":"subject","name":"Law","years":[]}]},{"name":"Michael Wong","offer":0,"is_silent":false,"address":"Truro","pursuits":[{"kind":"staircase","name":"G","years":[1,2]},{"kind":"society","name":"Film Club","years":[1,2,3]},{"kind":"subject","name":"Music","years":[]}]},{"name":"Olivia Wren","offer":0,"is_silent":false,"address":"Ely","pursuits":[{"kind":"staircase","name":"A","years":[1]},{"kind":"staircase","name":"E","years":[2]},{"kind":"team","name":"Cricket","years":[2]},{"kind":"society","name":"Bell Ringers","years":[1,2]},{"kind":"subject","name":"English","years":[]}]},{"name":"Crispin Wyatt","offer":0,"is_silent":true,"address":"Lisbon","pursuits":[{"kind":"staircase","name":"M","years":[1]},{"kind":"staircase","name":"C","years":[2]},{"kind":"subject","name":"Law","years":[]}]},{"name":"Theresa Yardley","offer":0,"is_silent":true,"address":"Singapore","pursuits":[{"kind":"staircase","name":"M","years":[1]},{"kind":"staircase","name":"D","years":[2]},{"kind":"choir","name":"Chapel Choir","years":[1,2]},{"kind":"team","name":"Hockey","years":[1,2]},{"kind":"subject","name":"Classics","years":[]}]},{"name":"Emre Yilmaz","offer":0,"is_silent":false,"address":"Cardiff","pursuits":[{"kind":"staircase","name":"B","years":[1,2]},{"kind":"society","name":"Drama Society","years":[2,3]},{"kind":"subject","name":"Physics","years":[]}]},{"name":"Katharine Young","offer":0,"is_silent":true,"address":"Cardiff","pursuits":[{"kind":"staircase","name":"M","years":[1]},{"kind":"staircase","name":"F","years":[2]},{"kind":"boat","name":"First VIII","years":[3]},{"kind":"subject","name":"Classics","years":[]}]},{"name":"Stefan Zeller","offer":0,"is_silent":true,"address":"Lewes","pursuits":[{"kind":"staircase","name":"C","years":[1]},{"kind":"staircase","name":"K","years":[2]},{"kind":"staircase","name":"J","years":[3]},{"kind":"subject","name":"Law","years":[]}]}],"writers":[6,40,35,87,56,1,13,6,1,1,40,76,13,28,49,28,35,6,56,1,87,56,40,35,76,20,56,35,13,6,65,28,87,6,65,49,56,6,20,40,1,65,87,40,65,49,56,76,87,35,6,35,28,13,49,1,20,76,56,20,49,40,28,65,20,87,13,65,56,13,65,76,40,28,20,35,6,20,6,49,1,1,56,87,56,76,1,35,13,28,6,65,40,28,20,76],"pinned":[],"forbidden":[],"withdrawn":[]}}}