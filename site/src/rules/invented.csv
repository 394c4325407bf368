Name,Letters,Silent,Staircase,Boat,Choir,Team,Society,Subject,Address
Miriam Abbott,,,K (1); A (3),,,,,Economics,Ludlow
Tunde Adeyemi,10,,L (1); B (3),Third VIII (1-2),Madrigal Singers (3),,Drama Society (1),Music,Norwich
Fiona Aldous,,yes,G (1-2),First VIII (1-2),,,,History,Glasgow
Rupert Ashby,,yes,G (1-2),Third VIII (2),,,Bell Ringers (1),Geography,Norwich
Nasreen Aziz,,yes,C (1); D (2); M (3),Second VIII (1-2),,,Film Club (1-3),Law,Wellington
Colin Bagshaw,,yes,L (1-2),,,,,Music,Lewes
Harriet Bell,12,,A (1-2),,,,Film Club (2),Economics,Dublin
Dominic Birch,,yes,A (1); N (3),,,Hockey (2-3),,History,Ely
Siobhán Boyle,,,F (1-2),Third VIII (1-2),,Cricket (2),,Physics,Whitby
Neil Brandreth,,,P (1); K (2),Third VIII (2-3),Madrigal Singers (1-2),,Drama Society (1),History,Truro
Tessa Calloway,,,E (1-2),Third VIII (1-2),Chapel Choir (1-3),,Debating (2-3),Music,Ely
Winston Campbell,,,B (1); E (2),,Madrigal Singers (1-2),Hockey (2),Film Club (1),Classics,Toronto
Alison Carmody,,,H (1); F (2),,Chapel Choir (1),,Bell Ringers (1),History,Ely
Raymond Chan,8,,L (1); B (2); H (3),,Chapel Choir (1),Cricket (1-3),Film Club (1-2),Classics,Hexham
Judith Cleary,,yes,B (1); L (2); H (3),,,,,Music,Ludlow
Giles Corbett,,yes,K (1-2),,,Croquet (1),,Geography,Melbourne
Bridget Dacre,,,F (1); G (2),,,,Drama Society (3),Music,Leeds
Anil Desai,,,H (1); A (2); D (3),,,,Drama Society (3),Physics,Toronto
Philippa Doyle,,yes,L (1); K (2),Second VIII (1-3),,,Debating (1-3),Physics,Bristol
Martin Drabble,,,L (1); G (2),,,Hockey (2),Drama Society (1-3),English,Dublin
Carys Edwards,9,,P (1-2),,,,Debating (1-3),Classics,Belfast
Hugh Ellery,,,P (1); K (3),First VIII (3),,Croquet (3),,Physics,London
Naomi Engel,,yes,N (1); K (2),,,,Film Club (1-2),History,London
Duncan Farquhar,,,B (1); H (2),,,,,Medicine,Glasgow
Lucia Ferraro,,yes,E (1); C (2); M (3),,,Hockey (3),,Engineering,Belfast
Adrian Finch,,,J (1); P (2),,,,Debating (2),Economics,Kendal
Rosalind Frayne,,,D (1-2),,,,,Classics,Kendal
Kieran Gallagher,,yes,F (1); L (2); D (3),,,,,Medicine,Whitby
Meera Ghosh,10,,G (1); B (2),,,Croquet (1-2),Drama Society (1),Economics,Singapore
Simon Goodall,,yes,J (1-2),,,,,History,Cardiff
Imogen Grey,,,J (1); F (2),,,,Debating (1-2),Music,Belfast
Yusuf Haddad,,,B (1-2),,Chapel Choir (2-3),,,Physics,Lewes
Penny Halloran,,,L (1); G (2),First VIII (2-3),,,Drama Society (2-3),History,Ely
Clive Hartnell,,,G (1); A (2); J (3),,,,,Economics,Leeds
Beatrice Holt,,,M (1); C (2),,,,Film Club (1-2),Economics,Toronto
Gareth Howells,8,,F (1); G (2),First VIII (1-2),,,Drama Society (1),Medicine,Toronto
Wendy Ingram,,,D (1); A (3),Second VIII (2),,Croquet (2-3),Bell Ringers (1-3),Medicine,Belfast
Ravi Iyer,,,J (1-2),,,,Film Club (2-3),Medicine,York
Caroline Jessop,,,K (1); P (2),,,Hockey (3),,Medicine,Bristol
Owen Judd,,yes,N (1); D (2),,Chapel Choir (3),,,Geography,York
Marta Kaminska,9,,N (1); M (2),Third VIII (1-2),Chapel Choir (2-3),,,Classics,Norwich
Stuart Keel,,,M (1); J (3),,,Hockey (1-2),Drama Society (1-2),Engineering,Ely
Deborah Kemp,,,J (1); K (2),First VIII (2),Chapel Choir (3),,Drama Society (2),Economics,Leeds
Tariq Khan,,,N (1-2),,,,,History,London
Frances Lacey,,,M (1); A (2),,,,,Music,Cardiff
Piers Langdon,,yes,B (1); J (3),,,,,Geography,Lisbon
Grace Leung,,,K (1); D (2),,,Hockey (1-3),,Law,Bath
Anders Lindqvist,,,C (1); F (3),,,,,English,Singapore
Nicola Lovell,,,E (1); H (2); B (3),,,,Bell Ringers (1-3),Physics,Singapore
Alasdair Mackay,6,,D (1); L (2),First VIII (1-2),,,Drama Society (1-2),Geography,Lisbon
Joanna Marsh,,,A (1); B (2); K (3),,Madrigal Singers (2-3),Hockey (1-3),Drama Society (3),Physics,Dublin
Kwame Mensah,,,F (1); J (2),,,,Debating (1-2),English,York
Hilary Mott,,,K (1-2),,Madrigal Singers (2),,Drama Society (1-2),Economics,Wellington
Julian Naylor,,,E (1); J (2),Third VIII (3),,Cricket (1-3),,Physics,Ludlow
Keiko Nomura,,,A (1); N (2),First VIII (1-2),,,,Geography,Edinburgh
Patrick O'Dowd,,,K (1); M (2); F (3),,Madrigal Singers (3),,Drama Society (1-2),Economics,Toronto
Adaeze Okafor,10,,P (1); D (2); K (3),Second VIII (1-2),Chapel Choir (3),,Debating (2),Geography,Kendal
Toby Orme,,,K (1); E (2),,,,,Law,Lewes
Eleni Pappas,,,M (1-2),Second VIII (1-2),,,Film Club (1-3),Physics,Whitby
Graham Peake,,yes,D (1); P (2),,Chapel Choir (1),,,Music,Edinburgh
Verity Penrose,,,B (1); D (3),First VIII (1-3),Chapel Choir (1-3),,Bell Ringers (2),Classics,Singapore
Marcus Pryce,,,H (1); M (2); C (3),,,,,Medicine,Kendal
Maeve Quinlan,,yes,G (1-2),,,,,Classics,Lewes
Imran Rahman,,,J (1); N (2),,,Cricket (1),Debating (2-3),Music,Glasgow
Sally Redfern,,,P (1); L (3),,Madrigal Singers (2),,,Physics,Glasgow
Daniel Roth,9,,M (1); N (3),First VIII (2),Madrigal Singers (3),,Debating (2-3),Music,Sheffield
Catriona Rourke,,yes,E (1); H (3),,,,,Engineering,Whitby
Edmund Sayle,,yes,B (1); F (2); N (3),,,,Bell Ringers (1-2),Geography,York
Priya Shah,,,C (1); K (2),Second VIII (1-2),Chapel Choir (2),,Bell Ringers (1),Geography,Leeds
Howard Slade,,yes,K (1); J (2),First VIII (3),,,Film Club (1),Geography,Whitby
Inês Soares,,yes,M (1); D (2),,,,,Classics,Sheffield
Robin Stannard,,,C (1); H (2),,Chapel Choir (1-2),,,Classics,Ludlow
Gillian Swift,,,N (1-2),,,,,English,Wellington
Lawrence Tan,,,G (1); C (2),,,Hockey (1-2),Bell Ringers (3),History,Glasgow
Annabel Thorne,,,E (1); M (3),,,Hockey (1-2),Debating (1-2),History,Singapore
Keith Tolley,,yes,B (1); D (3),,,,,Medicine,Kendal
Ruth Trevelyan,10,,C (1); E (2),,,,,Engineering,Glasgow
Barnaby Tuck,,,P (1-2),,,,,Economics,Whitby
Helen Underhill,,,G (1); A (2),,,,Bell Ringers (1-2),History,Sheffield
Nigel Upton,,,D (1); A (3),,Madrigal Singers (2-3),,Bell Ringers (2),Physics,Truro
Saskia Vance,,,C (1); L (2),Third VIII (1),Chapel Choir (1),Hockey (1-2),Bell Ringers (3),Music,Belfast
Matteo Verdi,,,J (1-2),Third VIII (2-3),,,Film Club (1-2),Medicine,Sheffield
Louise Vickery,,yes,B (1); N (2),Second VIII (2-3),,,,Classics,Lewes
Jeremy Wade,,yes,G (1); B (3),,,Hockey (1-3),Debating (1-3),Economics,Melbourne
Bronwen Walters,,,N (1-2),Second VIII (1-3),,Croquet (1),Drama Society (1-2),Medicine,Ely
Felix Weiss,,,C (1-2),,,,,Engineering,Sheffield
Camilla Whitlock,,yes,B (1); E (2),,Madrigal Singers (3),,,Classics,Kendal
Desmond Wilde,8,,P (1); G (2); B (3),First VIII (2),,,Debating (1),Economics,Lisbon
Janet Winslow,,yes,M (1); B (2),First VIII (1-2),,Cricket (2-3),Film Club (1-2),Law,Belfast
Michael Wong,,,G (1-2),,,,Film Club (1-3),Music,Truro
Olivia Wren,,,A (1); E (2),,,Cricket (2),Bell Ringers (1-2),English,Ely
Crispin Wyatt,,yes,M (1); C (2),,,,,Law,Lisbon
Theresa Yardley,,yes,M (1); D (2),,Chapel Choir (1-2),Hockey (1-2),,Classics,Singapore
Emre Yilmaz,,,B (1-2),,,,Drama Society (2-3),Physics,Cardiff
Katharine Young,,yes,M (1); F (2),First VIII (3),,,,Classics,Cardiff
Stefan Zeller,,yes,C (1); K (2); J (3),,,,,Law,Lewes
