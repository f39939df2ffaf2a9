0-lower-leaving_alone.rank-lower-stand-lower-appetite-upper-stand-lower-stand-upper-number.promises-upper-stand-upper-music-lower-number.rank-lower-stand-lower-stand-upper-stand 12 48 4 3 3 4 3302897456
0-upper-taking_charge-off 1 1 0 0 0 0 709114395
1-lower-self_interest-upper-stand-upper-leaving_alone.rank-lower-appetite-upper-promises.taking_charge-lower-stand-upper-stand-upper-promises.appetite-upper-stand-lower-stand-upper-stand-upper-stand 12 47 4 2 3 4 2108306060
1-lower-appetite-lower 1 1 0 0 0 0 2192867185
2-upper-taking_charge.rarity.self_interest-lower-stand-lower-leaving_alone-lower-number.ownership.taking_charge-upper-stand-upper-stand-lower-rarity-upper-stand-lower-stand-upper-promises-upper-stand-lower-stand 12 37 4 4 3 5 209443024
2-lower-number.ownership-lower-stand-upper-rarity.self_interest-lower-stand-lower-promises.rank-lower-stand-upper-stand 7 30 2 1 2 4 1682501361
3-lower-leaving_alone.fair_warning-upper-stand-lower-leaving_alone.rank-lower-leaving_alone-upper-rarity-lower-stand-lower-promises.taking_charge-upper-rarity-lower-stand-upper-stand-upper-stand-lower-promises.taking_charge 12 51 1 3 4 6 4267485385
3-lower-leaving_alone-lower-stand-upper-stand-lower-stand-off 4 19 2 0 1 1 3945842651
4-upper-leaving_alone.rarity.fair_warning-upper-leaving_alone-lower-stand-lower-number.ownership-lower-number-lower-stand-lower-stand-upper-fair_warning-lower-stand-lower-ownership.taking_charge-lower-stand-upper-stand 12 29 4 2 2 4 1891322460
4-lower-self_interest-upper-stand-lower-fair_warning.music-lower-stand-lower-number.leaving_alone-lower-stand-lower-number-upper-promises.taking_charge-lower 8 21 2 1 1 4 846581678
5-upper-fair_warning.self_interest-lower-ownership.fair_warning-upper-stand-lower-leaving_alone.fair_warning-lower-stand-upper-stand-lower-rank-upper-taking_charge.self_interest.appetite-upper-taking_charge.fair_warning-upper-promises.taking_charge-upper-ownership.music-upper-ownership 12 53 1 2 2 3 2527476855
5-lower-ownership.fair_warning-upper-fair_warning.music-upper-taking_charge.self_interest-upper-music-upper-number.appetite 5 20 0 1 0 1 778178317
6-lower-appetite-upper-stand-upper-ownership.rarity-lower-stand-lower-self_interest-lower-stand-upper-stand-lower-music-upper-taking_charge-upper-stand-lower-leaving_alone-upper-fair_warning 12 55 3 3 2 6 1736587649
6-upper-ownership-upper-stand-lower-leaving_alone-lower-rarity-upper-leaving_alone.rarity-lower-stand-off 6 18 1 2 1 3 206631317
7-lower-music-upper-stand-upper-stand-lower-self_interest.music-upper-promises-upper-fair_warning-lower-stand-upper-stand-upper-fair_warning.music-lower-number.fair_warning.self_interest-upper-ownership.music-lower-stand 12 48 2 2 3 3 189146225
7-upper-appetite-lower-taking_charge-upper-rarity.rank-upper-stand-lower-number-lower-stand-lower 6 12 2 2 0 3 1100975751
8-lower-ownership.leaving_alone-upper-rarity.self_interest-upper-rarity.fair_warning.self_interest-upper-stand-upper-appetite-upper-stand-lower-promises.rarity-lower-music-lower-stand-lower-leaving_alone-upper-stand-lower-promises.taking_charge.fair_warning 12 64 3 5 1 5 104752483
8-lower-fair_warning.appetite-upper-promises.taking_charge-lower-leaving_alone-lower-stand 4 9 0 2 1 2 1330803562
9-upper-number.taking_charge.fair_warning-lower-promises.rank-lower-stand-lower-music-upper-number.rarity.appetite-upper-stand-lower-stand-upper-number.taking_charge-upper-fair_warning-lower-stand-upper-stand-lower-stand 12 47 3 2 3 3 3854591396
9-lower-leaving_alone.rank-upper-stand-lower-stand-upper-promises-upper-stand-lower-stand-lower-taking_charge-upper-stand-off 8 22 2 1 3 3 2514464014
10-lower-number-upper-stand-lower-stand-lower-self_interest-upper-fair_warning.appetite-lower-ownership.rarity-lower-ownership.leaving_alone-upper-stand-lower-appetite-upper-stand-upper-leaving_alone.rank-lower-stand 12 30 2 3 3 5 1785075261
10-upper-rank.appetite-upper-leaving_alone-upper-stand-upper-rarity.rank.appetite-lower-number.ownership-upper-taking_charge.fair_warning-upper-promises.taking_charge.fair_warning-lower 7 17 1 1 0 1 675936400
11-upper-taking_charge-upper-taking_charge.self_interest-upper-stand-lower-stand-upper-number-upper-stand-lower-leaving_alone-upper-music-upper-stand-upper-stand-lower-stand-lower-fair_warning.appetite 12 48 3 1 3 7 1637079301
11-lower-ownership-lower-ownership.appetite-upper-stand-upper-rarity-upper-number.music-lower-self_interest-lower-stand-upper-number 8 36 0 2 2 3 3738377184
12-upper-ownership.taking_charge-lower-promises.rank.music-lower-stand-lower-stand-lower-promises-lower-taking_charge-upper-number.fair_warning-lower-promises.leaving_alone.rarity-lower-stand-upper-fair_warning.self_interest.appetite-upper-stand-lower-stand 12 54 3 4 2 7 912427090
12-lower-rank-lower-stand-lower-music-lower-leaving_alone-lower-promises-lower-promises.self_interest-lower-stand-upper-stand-upper-stand-upper-stand-off 10 54 2 1 3 3 1635011655
13-upper-appetite-lower-stand-upper-rank-upper-leaving_alone-lower-stand-upper-rarity.fair_warning.music-upper-leaving_alone.rank-upper-rarity.music-lower-stand-upper-number.leaving_alone.fair_warning-upper-stand-upper-stand 12 24 4 2 1 1 604780825
13-lower-number.self_interest-upper-stand-upper-rarity-lower 3 7 0 1 1 1 548328509
14-lower-ownership.fair_warning.appetite-upper-rarity.self_interest-lower-number.promises.leaving_alone-lower-number-upper-taking_charge.music-upper-stand-upper-number.taking_charge.music-lower-rarity.appetite-upper-ownership-lower-stand-upper-stand-lower-stand 12 30 2 4 2 4 815785390
14-upper-rarity.fair_warning-upper-taking_charge-lower-stand-lower-promises.rank-lower-promises-upper-music-lower-stand-upper-stand-lower-stand 9 43 1 1 3 2 775481814
15-lower-leaving_alone-lower-stand-lower-fair_warning.rank-lower-stand-lower-stand-upper-stand-upper-stand-upper-stand-upper-taking_charge-lower-stand-upper-stand-upper-self_interest.appetite 12 48 3 2 5 5 1465252325
15-upper-appetite-lower-number.rank-off 2 7 0 1 0 0 2018743376
16-lower-self_interest-lower-number.self_interest-upper-number.rank-lower-stand-upper-music-lower-stand-upper-leaving_alone.fair_warning-lower-ownership.taking_charge-lower-number-lower-stand-upper-leaving_alone.music-lower-stand 12 20 3 3 1 6 3908285071
16-lower-taking_charge-lower-stand-upper-leaving_alone.rarity-upper-stand-upper-stand-upper-stand-lower-leaving_alone.self_interest-upper-number.rarity-upper 8 17 4 3 0 3 3925610420
17-lower-fair_warning.music-lower-number.leaving_alone-lower-stand-upper-stand-upper-number.taking_charge-upper-stand-lower-stand-upper-stand-lower-music-upper-stand-upper-number.promises.taking_charge-lower-stand 12 47 3 1 4 4 3451354602
17-upper-taking_charge.self_interest.appetite-lower-stand-lower-stand-lower-stand-upper-number.taking_charge 5 10 0 0 3 3 3600579138
18-lower-leaving_alone.fair_warning-lower-fair_warning.rank-upper-appetite-upper-stand-upper-rarity-upper-stand-upper-stand-upper-stand-lower-stand-upper-promises.fair_warning-upper-leaving_alone.rarity.music-upper-ownership.rarity 12 27 0 3 5 3 3489502689
18-upper-number-upper-stand-off 2 11 0 0 1 1 2791115562
19-lower-number.self_interest-lower-stand-lower-stand-upper-ownership.promises-upper-promises-upper-promises.taking_charge-upper-stand-upper-stand-upper-leaving_alone.rank-lower-number.taking_charge-upper-stand-upper-stand 12 30 6 2 0 1 2453395761
19-lower-fair_warning.self_interest-lower-appetite-lower-taking_charge-lower-self_interest.appetite-lower-leaving_alone-lower-stand-lower-stand-lower-stand-upper-leaving_alone.fair_warning-lower 9 43 3 1 0 0 15214581
20-lower-ownership.leaving_alone-upper-rarity-lower-leaving_alone.fair_warning.music-lower-music-upper-taking_charge-lower-fair_warning.music-upper-self_interest.appetite-upper-leaving_alone.rarity.fair_warning-upper-promises-upper-leaving_alone-upper-fair_warning.rank-lower-stand 12 61 1 7 0 4 632658814
20-lower-leaving_alone-lower-leaving_alone.music 2 2 0 0 0 0 1921474707
21-upper-taking_charge-lower-stand-lower-stand-lower-stand-upper-number.rarity-lower-promises-upper-rarity.music-lower-stand-lower-stand-lower-stand-lower-stand-upper-self_interest.appetite 12 40 5 4 2 6 1725467550
21-upper-fair_warning.appetite-upper-ownership.taking_charge.appetite-upper-stand-off 3 21 1 0 0 0 4050573167
22-lower-number-upper-stand-upper-rarity.rank-lower-stand-upper-stand-upper-stand-upper-stand-lower-music-upper-stand-upper-fair_warning.self_interest.appetite-lower-stand-lower-fair_warning 12 31 0 3 7 4 2190441665
22-upper-rank-upper-stand-lower-appetite-upper-rank-upper-taking_charge-lower 5 12 1 2 0 1 728334851
23-upper-taking_charge-upper-appetite-upper-stand-lower-taking_charge-lower-promises-upper-appetite-upper-taking_charge.appetite-lower-stand-upper-stand-lower-leaving_alone.self_interest.music-upper-stand-lower-stand 12 62 3 5 2 3 2126633648
23-lower-number.fair_warning-upper-fair_warning.self_interest 2 7 0 1 0 1 2012910219
24-upper-ownership.music-lower-rank-lower-leaving_alone-upper-rarity-lower-stand-upper-stand-upper-stand-lower-fair_warning.appetite-lower-stand-lower-stand-lower-stand-lower-number.rank 12 36 5 3 1 4 3748963034
1000-lower-self_interest-lower-stand-upper-rank.music-lower-stand-lower-number.ownership-lower-stand-upper-stand-upper-ownership.promises.music-off 8 18 3 2 1 4 3715462726
65535-upper-taking_charge-lower-stand-lower-rank-upper-ownership.appetite-lower-promises.fair_warning.self_interest-upper-stand-lower-stand-lower-stand-lower-number.music-lower-stand-lower-leaving_alone.rank-upper-stand 12 43 4 2 2 5 393332459
0 0 0 0 0 0 0 725709367
007-upper 0 0 0 0 0 0 3037574507
+3-lower 0 0 0 0 0 0 2233851756
10-lower-taking_charge-lower-stand-lower-stand-lower-stand-lower-stand-lower-stand-lower-stand-lower-stand-lower-stand-lower-stand 10 41 8 0 1 1 2776977075
10-lower-taking_charge-lower-stand-lower-stand-lower-stand-lower-stand-lower-stand-lower-stand-lower-stand-lower-stand-lower-stand-off 10 41 8 0 1 1 927558108
10-lower-taking_charge-lower-stand-lower-stand-lower-stand-lower-stand-lower-stand-lower-stand-lower-stand-lower-stand-lower-stand-lower-stand 11 47 9 0 1 1 425036074
11-lower-leaving_alone.fair_warning.appetite-lower-stand-lower-stand-lower-stand-lower-stand-lower-stand-lower-stand 7 52 6 0 0 0 1801959722
11-lower-leaving_alone.fair_warning.appetite-lower-stand-lower-stand-lower-stand-lower-stand-lower-stand-lower-stand-off 7 52 6 0 0 0 1433024932
11-lower-leaving_alone.fair_warning.appetite-lower-stand-lower-stand-lower-stand-lower-stand-lower-stand-lower-stand-lower-stand 8 54 7 0 0 0 2338093414
11-lower-leaving_alone.fair_warning.appetite-lower-stand-lower-stand-lower-stand-lower-stand-lower-stand-lower-stand-upper-promises-lower-stand-lower-stand-lower-stand 11 59 6 1 3 8 4104498761
15-upper-number.appetite 1 1 0 0 0 0 3527000234
17-lower-leaving_alone.music-lower-stand-lower-stand-lower-stand-lower-promises.rank.appetite-upper-stand-lower-stand 7 48 4 0 1 1 3179463124
0-vs-much_amended-number-spare-number-but-promises.leaving_alone-but-number.self_interest-but-promises-but-number-but-promises.music-spare-promises.rank-spare-number.taking_charge-spare-number.rank-spare-promises.taking_charge-upper-number-lower-promises.leaving_alone-lower-promises.rank-upper-number.self_interest-lower-promises-lower-stand-upper-number-lower-number.taking_charge-lower-number.rank-upper-promises.music-lower-promises.taking_charge-lower-stand-hearing-30773045 12 53 2 5 0 4 3633672720
1-vs-much_amended-number-spare-number-but-promises.leaving_alone-but-number.self_interest-but-promises-but-number-but-promises.music-spare-promises.rank-spare-number.taking_charge-spare-number.rank-spare-promises.taking_charge-lower-number.taking_charge-lower-stand-off-hearing-upper-leaving_alone.rarity-lower-stand-lower-promises.self_interest-1c9d2db2 5 7 1 2 1 3 1113801732
2-vs-reasonable-leaving_alone-spare-number.taking_charge-but-leaving_alone.rarity-but-promises.self_interest-lower-number.leaving_alone-upper-stand-lower-stand-lower-stand-upper-taking_charge.appetite-lower-stand-lower-stand-upper-stand-lower-stand-lower-stand-upper-stand-lower-stand-hearing-lower-promises.rarity-upper-taking_charge.rarity-lower-fair_warning.music-46911e7b 15 62 4 3 6 6 2529776928
3-vs-wayward-fair_warning-spare-number.leaving_alone-but-taking_charge.rarity-but-fair_warning.music-spare-taking_charge.appetite-but-promises.rarity-upper-number.music-lower-leaving_alone.appetite-lower-stand-upper-taking_charge-off-hearing-lower-taking_charge.rank-lower-stand-upper-leaving_alone.rarity-a65b7588 7 27 2 3 0 4 381394057
4-vs-reasonable-taking_charge-spare-number.music-but-leaving_alone.appetite-but-taking_charge-but-leaving_alone.rarity-spare-taking_charge.rank-lower-number-lower-stand-upper-rarity.rank-lower-stand-lower-ownership-upper-stand-lower-number.ownership-lower-stand-upper-rank.appetite-lower-stand-lower-number.rarity-upper-stand-hearing-lower-stand-lower-ownership.taking_charge-upper-music-24ec8c17 15 33 3 4 4 6 1102587779
5-vs-much_amended-number-spare-number-but-rarity.rank-but-rank.appetite-but-number.rarity-spare-ownership-spare-number.ownership-spare-ownership.taking_charge-but-music-lower-number.leaving_alone-off-hearing-750a4e2f 1 1 0 0 0 0 515306599
6-vs-wayward-leaving_alone-spare-number.leaving_alone-spare-leaving_alone-upper-number-lower-leaving_alone.rank-lower-leaving_alone.appetite-upper-ownership.taking_charge-lower-promises.self_interest-lower-taking_charge.self_interest-upper-rarity-lower-ownership.promises-lower-number.rank-upper-fair_warning.self_interest-lower-number.promises-lower-promises-hearing-upper-taking_charge-lower-leaving_alone.rank-lower-stand-79ef71ff 15 51 1 8 0 6 2377878196
7-vs-much_amended-leaving_alone-spare-number-but-leaving_alone.rank-but-ownership.taking_charge-but-promises.self_interest-but-rarity-but-ownership.promises-but-fair_warning.self_interest-but-number.promises-but-leaving_alone.rank-spare-leaving_alone.appetite-spare-taking_charge.self_interest-spare-number.rank-spare-promises-spare-taking_charge-lower-number.music-lower-stand-upper-leaving_alone.rarity-off-hearing-lower-stand-lower-leaving_alone-upper-stand-f7ff03d3 6 10 2 1 1 3 1685070696
8-vs-reasonable-number-spare-number.music-but-leaving_alone.rarity-spare-leaving_alone-lower-number-upper-stand-lower-stand-lower-stand-upper-stand-lower-stand-lower-stand-upper-stand-lower-appetite-lower-stand-upper-stand-lower-stand-hearing-lower-ownership.leaving_alone-upper-number.taking_charge-lower-fair_warning.music-789a0953 15 51 6 2 4 9 162585424
9-vs-wayward-number-spare-number-but-fair_warning.music-spare-appetite-but-ownership.leaving_alone-spare-number.taking_charge-upper-number-lower-leaving_alone-lower-taking_charge.rank-upper-ownership.rarity-lower-promises.taking_charge-off-hearing-lower-stand-upper-leaving_alone.rarity-lower-stand-8b242084 8 24 1 5 1 4 2156257223
10-vs-much_amended-leaving_alone-spare-number-but-leaving_alone-but-taking_charge.rank-but-ownership.rarity-but-promises.taking_charge-but-leaving_alone.rarity-lower-number.taking_charge-lower-stand-upper-rarity.rank-lower-stand-lower-ownership-upper-stand-lower-number.ownership-lower-stand-upper-rank.music-lower-stand-lower-rarity-upper-stand-hearing-lower-number.fair_warning-lower-stand-upper-promises.appetite-519fb3c9 15 41 4 5 3 7 3543927393
11-vs-much_amended-promises-spare-number.taking_charge-but-rarity.rank-but-rank.music-but-rarity-but-number.fair_warning-but-promises.appetite-spare-ownership-spare-number.ownership-lower-number.appetite-upper-stand-off-hearing-lower-leaving_alone-lower-stand-upper-taking_charge.music-408f6bf6 5 20 1 1 1 1 4157659573
12-vs-reasonable-number-spare-number.appetite-spare-leaving_alone-but-taking_charge.music-upper-number-lower-promises.leaving_alone-lower-promises.rank-upper-number.self_interest-lower-promises.taking_charge-lower-promises.self_interest-upper-number-lower-stand-lower-stand-upper-fair_warning.appetite-lower-number.rarity-lower-leaving_alone.rarity-hearing-upper-stand-lower-fair_warning.rank-lower-number.rarity-af168486 15 45 3 8 0 7 814557851
13-vs-much_amended-number-spare-number-but-promises.leaving_alone-but-number.self_interest-but-promises.taking_charge-but-number-but-fair_warning.appetite-but-number.rarity-but-fair_warning.rank-but-number.rarity-spare-promises.rank-spare-promises.self_interest-spare-leaving_alone.rarity-lower-number.taking_charge-lower-stand-upper-leaving_alone.rarity-lower-stand-off-hearing-3f3d194f 4 6 1 1 1 3 2738191122
14-vs-wayward-taking_charge-spare-number.taking_charge-but-leaving_alone.rarity-spare-taking_charge-lower-number.leaving_alone-upper-stand-lower-stand-lower-stand-upper-taking_charge.music-lower-stand-lower-stand-upper-stand-lower-music-lower-stand-upper-stand-lower-stand-hearing-lower-leaving_alone.music-upper-stand-lower-taking_charge-fccdb820 15 45 6 1 4 7 2250371231
15-vs-wayward-taking_charge-spare-number.leaving_alone-spare-taking_charge.music-spare-music-but-taking_charge-spare-leaving_alone.music-upper-number.appetite-off-hearing-b64d6bf0 1 1 0 0 0 0 3739396315
16-vs-unbending-number-spare-number.appetite-lower-number.taking_charge-lower-stand-upper-rarity.rank-lower-stand-lower-number-upper-stand-lower-number.leaving_alone-lower-stand-upper-leaving_alone-lower-stand-lower-rarity-upper-stand-hearing-lower-number.fair_warning-lower-ownership.taking_charge-upper-promises.fair_warning-e4d98f08 15 41 3 5 3 4 3261159101
17-vs-much_amended-ownership-spare-number.taking_charge-but-rarity.rank-but-leaving_alone-but-rarity-but-number.fair_warning-but-ownership.taking_charge-spare-number-spare-number.leaving_alone-spare-promises.fair_warning-lower-number.ownership-upper-stand-lower-stand-off-hearing-lower-stand-upper-rarity.appetite-lower-stand-a00589ef 6 16 2 1 2 4 2452124441
18-vs-wayward-rarity-spare-number.ownership-but-rarity.appetite-upper-number.taking_charge-lower-leaving_alone.rarity-lower-rarity-upper-self_interest-lower-promises.taking_charge-lower-promises.self_interest-upper-number-lower-taking_charge.self_interest-lower-number.rank-upper-self_interest.appetite-lower-stand-lower-stand-hearing-upper-number-lower-number.leaving_alone-lower-leaving_alone-97eee921 15 44 2 5 0 7 3543282632
19-vs-much_amended-number-spare-number.taking_charge-but-leaving_alone.rarity-but-self_interest-but-number-but-self_interest.appetite-but-number-spare-rarity-spare-promises.taking_charge-spare-promises.self_interest-spare-taking_charge.self_interest-spare-number.rank-spare-number.leaving_alone-spare-leaving_alone-lower-number.appetite-lower-stand-upper-leaving_alone.rarity-lower-stand-lower-stand-off-hearing-upper-stand-lower-taking_charge.appetite-lower-stand-0a58af0c 8 19 4 2 1 2 3314718456
20-vs-reasonable-appetite-spare-number.appetite-but-leaving_alone.rarity-but-taking_charge.appetite-lower-number-upper-stand-lower-stand-lower-stand-upper-stand-lower-stand-lower-stand-upper-stand-lower-leaving_alone-lower-stand-upper-stand-lower-stand-hearing-lower-stand-upper-number.taking_charge-lower-self_interest-257b9c6b 15 43 7 0 4 4 1349778626
21-vs-wayward-number-spare-number-spare-leaving_alone-spare-number.taking_charge-spare-self_interest-upper-number.ownership-lower-leaving_alone-off-hearing-8c462ba5 2 7 0 1 0 1 1359888043
22-vs-reasonable-leaving_alone-spare-number.ownership-but-leaving_alone-spare-leaving_alone.rank-lower-number.self_interest-lower-stand-upper-rarity-lower-stand-lower-number.leaving_alone-upper-stand-lower-leaving_alone-lower-stand-upper-rank.appetite-lower-stand-lower-fair_warning-upper-stand-hearing-lower-leaving_alone-efab1119 13 36 3 3 3 6 2149409425
23-vs-reasonable-leaving_alone-spare-number.self_interest-but-rarity-but-leaving_alone-spare-number.leaving_alone-spare-leaving_alone-but-fair_warning-spare-rank.appetite-lower-number.leaving_alone-upper-stand-lower-stand-lower-stand-off-hearing-0e479474 4 9 2 0 1 1 3769310038
1-vs-unbending-number-spare-number.music-lower-number.taking_charge-lower-taking_charge-upper-leaving_alone.rarity-lower-promises.self_interest-lower-number.ownership-upper-taking_charge-off-trial-lower-ownership.leaving_alone-lower-stand-upper-taking_charge.fair_warning-f4d702e2 9 13 0 5 1 4 1217900210
2-vs-wayward-number-spare-number.leaving_alone-lower-number.leaving_alone-upper-taking_charge.rarity-lower-promises-lower-promises.leaving_alone-upper-taking_charge.appetite-lower-promises.rarity-lower-stand-upper-fair_warning-lower-leaving_alone-lower-leaving_alone.self_interest-upper-promises.rarity-off-trial-lower-leaving_alone.fair_warning-d8c2a5f3 12 34 1 8 0 4 1534164048
3-vs-reasonable-leaving_alone-spare-number.ownership-but-leaving_alone-but-taking_charge.rarity-but-leaving_alone.appetite-upper-number.music-lower-stand-lower-rarity.rank-off-trial-upper-stand-lower-leaving_alone.fair_warning-lower-stand-e3100b53 6 26 2 2 1 2 3590106923
4-vs-reasonable-rarity-spare-number-but-rarity.rank-spare-ownership-lower-number-lower-stand-upper-rarity.rank-lower-stand-lower-ownership-upper-stand-lower-number.ownership-lower-stand-off-trial-7a5ebf56 8 11 2 1 2 4 2837983050
5-vs-wayward-appetite-spare-number.appetite-spare-appetite-lower-number.leaving_alone-upper-stand-lower-leaving_alone-lower-stand-upper-taking_charge.appetite-lower-stand-lower-promises.leaving_alone-upper-stand-lower-appetite-lower-stand-upper-rarity.music-lower-stand-trial-lower-stand-upper-stand-lower-promises.music-7e0d8335 15 68 3 3 5 6 1801072341
6-vs-reasonable-number-spare-number.taking_charge-but-leaving_alone.rarity-but-self_interest-but-number-spare-rarity-spare-promises.taking_charge-spare-promises.self_interest-upper-number-lower-stand-lower-stand-upper-stand-lower-stand-off-trial-76158d5e 5 17 1 0 3 3 1906662646
7-vs-wayward-number-spare-number.taking_charge-but-leaving_alone.rarity-spare-number.ownership-spare-ownership.leaving_alone-lower-number.music-lower-stand-upper-stand-lower-music-lower-ownership-upper-stand-lower-ownership.leaving_alone-lower-stand-upper-stand-lower-stand-off-trial-lower-leaving_alone.music-upper-stand-lower-stand-12e3846c 13 36 5 0 3 3 254280866
8-vs-wayward-number-spare-number-but-promises.rarity-spare-number.appetite-spare-appetite-lower-number-upper-stand-off-trial-lower-leaving_alone-lower-ownership.leaving_alone-upper-taking_charge-363a995e 5 20 0 1 1 2 3198099991
9-vs-much_amended-appetite-spare-number.appetite-but-leaving_alone.rank-but-taking_charge-but-ownership.appetite-but-number.music-but-promises.appetite-spare-promises.taking_charge-spare-rank-upper-number-lower-stand-lower-stand-upper-stand-lower-promises.taking_charge-lower-stand-upper-stand-off-trial-lower-stand-lower-taking_charge.music-upper-stand-6a0c4824 10 31 2 1 5 5 454929493
10-vs-wayward-leaving_alone-spare-number.self_interest-but-rarity-spare-number.leaving_alone-spare-leaving_alone-but-fair_warning-spare-rank.appetite-lower-number.taking_charge-lower-stand-upper-stand-lower-stand-lower-ownership-upper-stand-lower-stand-lower-stand-upper-rank.music-lower-stand-lower-stand-upper-stand-trial-lower-taking_charge.fair_warning-lower-stand-upper-leaving_alone.rank-00102c53 15 41 6 3 4 8 609634221
11-vs-unbending-number-spare-number.leaving_alone-lower-number.appetite-upper-stand-lower-stand-lower-stand-off-trial-6e9f6378 4 9 2 0 1 1 3136545651
12-vs-reasonable-number-spare-number-but-promises.leaving_alone-upper-number-lower-promises.leaving_alone-lower-promises.rank-upper-number.self_interest-lower-promises.taking_charge-lower-promises.self_interest-upper-number-lower-stand-lower-stand-off-trial-upper-stand-lower-taking_charge-8fb3db66 11 27 3 4 0 4 1956835763
13-vs-reasonable-leaving_alone-spare-number.appetite-but-leaving_alone.rarity-lower-number.taking_charge-off-trial-lower-stand-679d99d6 2 2 1 0 0 0 1490169371
14-vs-wayward-number-spare-number.leaving_alone-lower-number.leaving_alone-upper-taking_charge.rarity-lower-promises.appetite-lower-leaving_alone.appetite-upper-taking_charge.music-lower-rarity.appetite-off-trial-lower-ownership.appetite-upper-rarity.self_interest-lower-number.leaving_alone-28b9ebb0 9 37 0 7 0 2 3146967287
15-vs-much_amended-promises-spare-number-but-leaving_alone-but-taking_charge.rank-but-ownership.rarity-but-promises.taking_charge-upper-number.appetite-lower-stand-lower-rarity.self_interest-upper-stand-lower-promises.taking_charge-lower-stand-upper-number.rarity-lower-stand-lower-number.music-upper-stand-lower-rank.music-off-trial-lower-stand-upper-taking_charge.appetite-lower-stand-5963ce20 14 57 3 4 4 7 812190677
16-vs-wayward-rarity-spare-number.taking_charge-but-rarity.rank-spare-number-lower-number.taking_charge-lower-stand-upper-rarity.rank-off-trial-ecaa54e5 3 5 1 1 0 2 297626628
17-vs-wayward-number-spare-number.leaving_alone-spare-number.taking_charge-lower-number.ownership-upper-stand-lower-ownership.leaving_alone-lower-stand-upper-number.taking_charge-lower-stand-lower-promises.appetite-upper-stand-off-trial-lower-music-lower-stand-upper-number.taking_charge-73eeda26 11 43 2 2 3 4 3573481980
18-vs-much_amended-ownership-spare-number-but-leaving_alone.rank-but-ownership.taking_charge-but-promises.self_interest-but-rarity-but-ownership.promises-spare-leaving_alone.appetite-spare-taking_charge.self_interest-upper-number.taking_charge-lower-stand-lower-stand-upper-taking_charge.appetite-lower-promises.taking_charge-lower-stand-upper-number-lower-stand-lower-stand-upper-fair_warning.self_interest-lower-stand-lower-stand-trial-upper-number-lower-fair_warning-lower-fair_warning.self_interest-ccbfec5d 15 45 2 4 5 6 1328356379
19-vs-reasonable-number-spare-number.taking_charge-but-leaving_alone.rarity-but-leaving_alone.rank-spare-number.ownership-spare-ownership.leaving_alone-lower-number.appetite-lower-stand-upper-stand-lower-appetite-lower-stand-off-trial-upper-stand-lower-number.taking_charge-lower-stand-95e622b1 8 12 3 0 2 2 3169582150
20-vs-wayward-leaving_alone-spare-number-but-ownership.leaving_alone-spare-number.music-spare-leaving_alone-spare-leaving_alone.self_interest-lower-number-upper-stand-lower-stand-lower-number.music-upper-stand-lower-stand-lower-ownership.leaving_alone-upper-stand-lower-leaving_alone-lower-leaving_alone.self_interest-off-trial-63369f84 10 40 2 1 3 2 3534758636
21-vs-much_amended-rank-spare-number.music-but-leaving_alone.appetite-but-taking_charge-but-leaving_alone.music-but-number.appetite-but-rarity-but-rank.appetite-spare-promises.appetite-spare-taking_charge.appetite-spare-rank-upper-number.ownership-lower-stand-off-trial-lower-leaving_alone.rarity-upper-stand-lower-promises.leaving_alone-4d5433af 5 20 0 1 2 1 1580953695
22-vs-unbending-number-spare-number.taking_charge-lower-number.self_interest-lower-stand-upper-stand-lower-stand-lower-number.leaving_alone-upper-stand-lower-stand-off-trial-ba017f57 7 10 3 0 2 2 2402832694
23-vs-wayward-number-spare-number.ownership-lower-number.leaving_alone-upper-stand-lower-stand-lower-stand-upper-number.taking_charge-lower-stand-lower-stand-upper-stand-lower-leaving_alone.self_interest-lower-stand-upper-stand-lower-stand-trial-df7409d5 12 26 6 0 3 3 4079748772
0-vs-reasonable-promises-spare-number-but-promises.leaving_alone-spare-promises.rank-upper-number-lower-promises.leaving_alone-lower-promises.rank-upper-number.self_interest-off-trial-lower-promises-lower-promises.taking_charge-3745d974 6 26 0 3 0 1 2231273063
15-vs-unbending-number-spare-number-upper-appetite-off-trial-14d2fb82 1 1 0 0 0 0 2210110737
15-was-0-vs-unbending-number-spare-number-upper-appetite-off-trial-c92761a4 1 1 0 0 0 0 1532246569
4-was-1-vs-wayward-number-spare-number.taking_charge-spare-number.ownership-lower-number-lower-stand-upper-rarity.rank-lower-stand-lower-ownership-upper-stand-lower-number.ownership-lower-stand-upper-rank.appetite-lower-stand-lower-number.rarity-upper-stand-trial-lower-number-f2a651d5 13 29 2 4 4 4 2407016576
8-was-2-vs-wayward-number-spare-number.leaving_alone-spare-taking_charge.appetite-lower-number-upper-stand-lower-number.leaving_alone-lower-stand-upper-taking_charge.appetite-lower-stand-lower-promises.rarity-upper-stand-lower-appetite-lower-stand-upper-promises.rank-lower-stand-trial-lower-leaving_alone.fair_warning-upper-stand-lower-ownership.leaving_alone-618f2e6e 15 51 4 3 3 7 217692132
12-was-3-vs-wayward-appetite-spare-number.music-spare-promises.appetite-spare-number.appetite-upper-number-lower-stand-lower-rarity-upper-stand-lower-promises.taking_charge-lower-stand-upper-number-lower-stand-lower-stand-upper-stand-lower-number.rank-lower-stand-trial-upper-fair_warning-lower-stand-lower-promises.fair_warning-7cff2f01 15 51 5 4 3 9 2628763534
16-was-4-vs-wayward-number-spare-number-lower-number.taking_charge-lower-stand-upper-rarity.rank-lower-stand-lower-number-upper-stand-lower-number.leaving_alone-lower-stand-upper-leaving_alone-lower-stand-lower-rarity-upper-stand-trial-lower-number.fair_warning-lower-stand-e9f56972 14 39 3 4 4 6 28229709
20-was-5-vs-wayward-appetite-spare-number.leaving_alone-spare-taking_charge.appetite-spare-appetite-lower-number-upper-stand-lower-number.leaving_alone-lower-stand-upper-stand-lower-stand-lower-ownership.leaving_alone-upper-stand-lower-leaving_alone-lower-stand-upper-ownership-lower-stand-trial-lower-stand-upper-stand-lower-number.taking_charge-0fe3733f 15 49 5 2 4 5 394945453
0-alone-upper-number-lower-stand-off-b32819cf 2 7 0 0 1 1 366427611
5-alone-lower-number.leaving_alone-upper-stand-lower-leaving_alone-lower-stand-upper-taking_charge.appetite-lower-stand-lower-promises.leaving_alone-upper-stand-lower-appetite-lower-stand-upper-rarity.music-lower-stand-cda66ad7 12 47 2 3 4 5 2582831057
10-alone-lower-number.taking_charge-lower-stand-upper-rarity.rank-lower-stand-lower-ownership-upper-stand-lower-number.ownership-lower-stand-upper-rank.music-lower-stand-lower-rarity-upper-stand-877c3569 12 35 3 3 3 6 181145314
15-alone-upper-number.appetite-lower-stand-lower-rarity.self_interest-upper-stand-lower-promises.taking_charge-lower-stand-upper-number.rarity-lower-stand-lower-number.music-upper-stand-lower-rank.music-lower-stand-1cad5898 12 37 2 3 4 6 2299061460
20-alone-lower-number-upper-stand-lower-number.leaving_alone-lower-stand-upper-stand-lower-stand-lower-ownership.leaving_alone-upper-stand-lower-leaving_alone-lower-stand-upper-ownership-lower-stand-2708fad1 12 44 4 2 3 4 3486881668
