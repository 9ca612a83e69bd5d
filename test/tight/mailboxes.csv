mailbox,size,tickets
u36,1GB,2
u106,16GB,2
u119,22GB,1
u178,1GB,1
u154,3GB,1
u26,85GB,1
u163,2GB,1
u145,15GB,1
u162,3GB,1
u199,17GB,2
u52,11GB,2
u81,1GB,1
u187,15GB,1
u147,23GB,1
u75,2GB,1
u24,54GB,1
u96,18GB,1
u191,18GB,1
u107,18GB,1
u55,9GB,2
u165,3GB,1
u97,21GB,1
u21,54GB,1
u184,1GB,1
u50,1GB,1
u56,5GB,1
u170,2GB,1
u132,16GB,1
u195,21GB,2
u121,17GB,1
u20,63GB,1
u4,3GB,2
u23,59GB,1
u141,25GB,1
u64,6GB,1
u186,22GB,1
u77,1GB,2
u169,1GB,1
u183,1GB,1
u93,20GB,1
u111,27GB,1
u166,2GB,1
u116,20GB,1
u62,7GB,2
u194,18GB,1
u27,50GB,1
u90,15GB,1
u103,21GB,1
u72,1GB,1
u7,2GB,1
u98,24GB,1
u89,19GB,2
u82,1GB,2
u8,2GB,2
u74,1GB,1
u159,3GB,1
u88,1GB,2
u189,18GB,1
u131,16GB,1
u19,39GB,1
u192,30GB,1
u59,8GB,1
u85,1GB,1
u53,5GB,1
u60,3GB,1
u91,20GB,1
u79,1GB,2
u158,2GB,2
u16,3GB,1
u157,2GB,1
u124,16GB,1
u179,2GB,1
u137,18GB,2
u1,2GB,1
u114,37GB,1
u102,26GB,2
u134,23GB,2
u140,25GB,2
u47,1GB,2
u173,1GB,1
u100,17GB,1
u117,20GB,1
u3,4GB,2
u156,2GB,1
u6,2GB,2
u67,10GB,1
u109,30GB,2
u31,53GB,2
u40,1GB,1
u151,4GB,1
u13,3GB,1
u11,4GB,1
u9,3GB,1
u101,21GB,1
u5,4GB,1
u73,1GB,1
u113,22GB,1
u18,3GB,1
u139,16GB,1
u150,2GB,1
u17,3GB,1
u133,16GB,1
u42,1GB,2
u15,2GB,2
u123,19GB,1
u48,1GB,1
u66,5GB,1
u92,15GB,1
u193,16GB,2
u146,28GB,1
u43,1GB,2
u110,19GB,1
u144,18GB,1
u87,1GB,1
u196,16GB,2
u118,24GB,1
u95,22GB,1
u10,2GB,2
u28,33GB,1
u149,17GB,1
u142,14GB,1
u39,1GB,1
u171,1GB,2
u2,3GB,1
u99,17GB,1
u0,4GB,1
u41,1GB,2
u108,25GB,1
u167,3GB,1
u128,17GB,1
u51,1GB,1
u152,4GB,1
u29,51GB,1
u44,1GB,1
u12,3GB,2
u22,75GB,1
u57,7GB,1
u182,1GB,1
u35,56GB,2
u32,39GB,1
u30,66GB,1
u84,1GB,1
u168,4GB,2
u126,18GB,1
u80,1GB,1
u164,2GB,1
u34,61GB,2
u135,13GB,1
u83,1GB,1
u129,21GB,1
u176,1GB,1
u172,1GB,1
u175,1GB,1
u115,29GB,1
u148,18GB,1
u46,1GB,1
u174,1GB,1
u45,1GB,1
u86,1GB,1
u61,5GB,1
u120,18GB,1
u177,1GB,1
u94,12GB,2
u127,32GB,1
u54,6GB,2
u125,19GB,2
u198,28GB,2
u78,1GB,2
u122,18GB,1
u71,1GB,1
u188,50GB,1
u185,2GB,1
u38,1GB,1
u190,18GB,1
u155,2GB,1
u136,21GB,1
u197,25GB,2
u153,2GB,1
u161,2GB,2
u143,14GB,1
u104,20GB,1
u49,1GB,1
u65,6GB,2
u33,55GB,2
u37,1GB,1
u105,18GB,1
u63,6GB,2
u180,1GB,2
u69,1GB,1
u70,1GB,1
u130,17GB,2
u58,7GB,1
u25,103GB,1
u76,1GB,1
u112,20GB,1
u160,4GB,2
u138,17GB,2
u14,3GB,2
u68,10GB,1
u181,1GB,2
