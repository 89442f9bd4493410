Panel,Business,First year,Would rather have,Contact,Phone,Email,Notes
1,Lakeside Dental,2009,5 6,Dr. Priya Nair,555-0111,office@lakeside.example,
2,Tremblay Plumbing,2001,,Luc Tremblay,555-0112,luc@tremblay.example,
3,Northway Credit Union,1994,,Gail Foster,555-0113,gail@northway.example,Invoices go to head office.
4,Birch & Main Realty,1998,6,Tom Okafor,555-0114,tom@birchmain.example,
5,Halvorsen Hardware,1979,,Nils Halvorsen,555-0115,nils@halvorsen.example,On the boards since the rink opened.
6,Miller's Feed & Seed,1983,,Ruth Miller,555-0116,,Ruth is thinking of retiring.
7,Dunn Fuel,1988,,Pat Dunn,555-0117,pat@dunnfuel.example,
8,Kowalski Funeral Home,1991,,Anna Kowalski,555-0118,anna@kowalski.example,
9,Pine Ridge Motors,2004,7,Sam Whitfield,555-0119,sam@pineridge.example,
10,The Penalty Box Pub,2012,5 6 7,Moira Quinn,555-0120,moira@penaltybox.example,Call after 2 pm.
11,Cedar Vet Clinic,2015,4,Dr. Jo Lindqvist,555-0121,jo@cedarvet.example,
12,Gino's Pizza,1996,6 5,Gino Marchetti,555-0122,gino@ginos.example,Feeds the under-11s after every home game.
13,Valley Insurance,2006,3 8,Beth Arsenault,555-0123,beth@valleyins.example,
14,Ace Skate Sharpening,2018,,Dev Patel,555-0124,dev@aceskate.example,
15,Maple Leaf Bakery,2019,12 27,Claire Dubois,555-0125,claire@mapleleaf.example,
16,R. Chen Accounting,2021,,Robert Chen,555-0126,robert@rchen.example,
17,Snowline Plowing,2017,26 13,Hank Boyle,555-0127,,
18,Corner Drug Store,2010,12 9,Amira Haddad,555-0128,amira@cornerdrug.example,
19,Two Rivers Electric,2023,27,Will Yazzie,555-0129,will@tworivers.example,
20,Sunrise Diner,2022,18,Dot Reilly,555-0130,,
21,Harbor Physio,2024,2 11,Kim Larsen,555-0131,kim@harborphysio.example,
22,Olsen Roofing,2020,,Erik Olsen,555-0132,erik@olsen.example,
23,Bright Start Daycare,2025,,Nadia Rahman,555-0133,nadia@brightstart.example,
24,Main Street Barbers,2016,28,Tony Russo,555-0134,,
25,Fairview Florist,2013,1,Helen Park,555-0135,helen@fairview.example,
26,Big Al's Towing,2002,,Al Jorgensen,555-0136,al@bigals.example,
27,Eastside Grocery,1996,6,Maria Santos,555-0137,maria@eastside.example,
28,Keller Law Office,2008,,June Keller,555-0138,june@keller.example,
,Ironwood Brewing,,,Max Feldman,555-0139,max@ironwood.example,
,Paws & Claws Grooming,,,Tess Nguyen,555-0140,tess@pawsclaws.example,
,Summit Solar,,,Omar Aziz,555-0141,omar@summitsolar.example,
