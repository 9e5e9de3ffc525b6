# Every wedding file starts with these lines, and its own lines take their place.
family size: 1-4

man: Mr, Shri, Sri, Shree, Sree, Sh, Shriman, Thiru, Sardar, Janab, Sir, श्री, श्रीमान
woman: Mrs, Ms, Miss, Smt, Shrimati, Srimati, Shreemati, Sau, Sushri, Kum, Km, Kumari
woman: Thirumathi, Tmt, Selvi, Sardarni, Begum, Mohtarma, Lady, श्रीमती, सुश्री, कुमारी, सौ
child: Master, Mast, Baby, Chi, चि
honorific: Dr, Prof, Adv, Er, CA, Pt, Pandit, Rev, Fr, Justice, Hon, Hon'ble, Mx, डॉ, पं
honorific: Lt, Capt, Maj, Major, Col, Brig, Gen, Wg, Cdr, Retd
suffix: ji, garu, Saheb, Sahib, Sahab, Babu, Bhai, Ben, Uncle, Aunty, Auntie, जी
suffix: IAS, IPS, IRS, IFS, PhD, Advocate, Retd, Sir, Madam
suffix: Mama, Mamaji, Mami, Mamiji, Chacha, Chachaji, Chachi, Kaka, Kaki, Mausa, Mausi, Bua

surname: Roy Chowdhury, Roy Choudhury, Ray Chaudhuri, Sen Gupta, Das Gupta, Dutta Gupta, Deb Barman
surname: Basu Roy, Guha Thakurta, Singh Deo, De Souza, De Silva, Da Costa

family: family, family members, fly, parivar, pariwar, saparivar, sapariwar, sahparivar, sah parivar
family: sahkutumb, sah kutumb, परिवार, सपरिवार, सह परिवार, सहपरिवार, सहकुटुंब
family: children, kids, sons, daughters, parents, relatives, friends, guests, others
family: families, brothers, sisters, cousins, nephews, nieces, twins, in-laws, colleagues
family: grandparents, grandchildren, grandkids, grandsons, granddaughters
companion: wife, husband, spouse, partner, guest, friend, son, daughter, child, kid
companion: mother, father, brother, sister, aunt, nephew, niece, cousin
companion: grandmother, grandfather, grandson, granddaughter, grandchild
companion: mother-in-law, father-in-law, brother-in-law, sister-in-law, son-in-law, daughter-in-law
man: husband, son, father, brother, nephew, grandfather, grandson
man: father-in-law, brother-in-law, son-in-law
woman: wife, daughter, mother, sister, aunt, niece, grandmother, granddaughter
woman: mother-in-law, sister-in-law, daughter-in-law
