user,mailbox,uses_per_week,essential
u2,u1,10,
u3,u1,14,
u4,u1,27,
u5,u1,30,
u6,u1,18,
u8,u7,14,
u9,u7,12,
u10,u7,18,
u11,u7,29,
u12,u7,23,
u14,u13,15,
u15,u13,22,
u16,u13,18,
u17,u13,20,
u18,u13,24,
u21,u20,21,yes
u22,u20,19,
u23,u20,6,
u24,u20,28,
u29,u28,9,
u31,u30,4,yes
u33,u32,8,
u34,u32,1,
u35,u32,13,
u37,u36,6,
u38,u36,28,
u39,u36,25,
u40,u36,23,
u41,u36,20,
u43,u42,9,
u44,u42,27,
u45,u42,13,
u46,u42,30,
u48,u47,12,
u49,u47,4,
u50,u47,10,
u51,u47,8,
u53,u52,9,
u54,u52,10,
u55,u52,19,
u56,u52,18,
u59,u58,18,yes
u60,u58,16,
u62,u61,22,
u63,u61,6,
u65,u64,8,
u66,u64,18,
u67,u64,20,
u68,u64,19,
u70,u69,27,
u71,u69,10,
u72,u69,4,
u73,u69,23,
u75,u74,28,
u76,u74,1,
u77,u74,13,
u78,u74,27,
u80,u79,20,yes
u81,u79,16,
u84,u83,20,yes
u85,u83,4,
u86,u83,29,
u87,u83,20,
u88,u83,17,
u90,u89,21,yes
u91,u89,24,
u92,u89,30,
u93,u89,3,
u95,u94,22,yes
u97,u96,21,
u99,u98,19,
u101,u100,1,yes
u102,u100,23,
u103,u100,15,
u104,u100,12,
u105,u100,10,
u107,u106,12,
u108,u106,22,
u109,u106,13,
u110,u106,19,
u112,u111,12,
u113,u111,26,
u114,u111,23,
u116,u115,3,
u117,u115,1,
u118,u115,6,
u120,u119,6,yes
u121,u119,24,
u122,u119,23,
u123,u119,27,
u125,u124,21,
u126,u124,28,
u127,u124,19,
u128,u124,15,
u130,u129,16,
u131,u129,6,
u132,u129,2,
u133,u129,2,
u135,u134,7,
u136,u134,9,
u137,u134,11,
u138,u134,16,
u140,u139,19,
u141,u139,5,
u142,u139,3,
u143,u139,15,
u145,u144,29,
u146,u144,14,
u147,u144,18,
u148,u144,7,
u149,u144,23,
u151,u150,29,
u152,u150,23,
u153,u150,29,
u154,u150,29,
u156,u155,26,yes
u157,u155,22,
u158,u155,10,
u161,u160,29,
u162,u160,10,
u164,u163,9,
u165,u163,30,
u166,u163,12,
u167,u163,30,
u168,u163,24,
u170,u169,1,yes
u171,u169,22,
u172,u169,8,
u174,u173,8,
u175,u173,20,
u176,u173,16,
u177,u173,28,
u179,u178,14,yes
u181,u180,17,
u182,u180,27,
u183,u180,30,
u184,u180,17,
u185,u180,14,
u187,u186,29,yes
u188,u186,3,
u189,u186,28,
u190,u186,1,
u192,u191,6,
u193,u191,12,
u194,u191,28,
u196,u195,23,yes
u198,u197,21,
u199,u197,27,
u0,u22,1,
u156,u13,0.25,
u136,u108,1,
u12,u166,0.25,
u188,u141,1,
u171,u189,0.25,
u67,u175,1,
u45,u122,0.25,
u54,u173,0.25,
u99,u31,1,
u75,u174,1,
u100,u29,1,
u27,u38,1,
u157,u179,0.25,
u42,u133,1,
u106,u190,1,
u126,u162,0.25,
u194,u159,1,
u124,u26,0.25,
u193,u186,1,
