date,ticket,event,stage
2026-08-17,SHOP-1,created,Backlog
2026-08-17,SHOP-2,created,Backlog
2026-08-17,SHOP-3,created,Backlog
2026-08-17,SHOP-4,created,Backlog
2026-08-17,SHOP-5,created,Backlog
2026-08-17,SHOP-6,created,Backlog
2026-08-17,SHOP-7,created,Backlog
2026-08-17,SHOP-8,created,Backlog
2026-08-17,SHOP-9,created,Backlog
2026-08-17,SHOP-10,created,Backlog
2026-08-17,SHOP-11,created,Backlog
2026-08-17,SHOP-12,created,Backlog
2026-08-17,SHOP-13,created,Backlog
2026-08-17,SHOP-14,created,Backlog
2026-08-17,SHOP-15,created,Backlog
2026-08-17,SHOP-16,created,Backlog
2026-08-17,SHOP-17,created,Backlog
2026-08-17,SHOP-18,created,Backlog
2026-08-17,SHOP-19,created,Backlog
2026-08-17,SHOP-20,created,Backlog
2026-08-17,SHOP-21,created,Backlog
2026-08-17,SHOP-22,created,Backlog
2026-08-17,SHOP-23,created,Backlog
2026-08-17,SHOP-24,created,Backlog
2026-08-17,SHOP-25,created,Backlog
2026-08-17,SHOP-26,created,Backlog
2026-08-17,SHOP-27,created,Backlog
2026-08-17,SHOP-28,created,Backlog
2026-08-17,SHOP-29,created,Backlog
2026-08-17,SHOP-30,created,Backlog
2026-08-17,SHOP-31,created,Backlog
2026-08-17,SHOP-32,created,Backlog
2026-08-17,SHOP-33,created,Backlog
2026-08-17,SHOP-34,created,Backlog
2026-08-17,SHOP-35,created,Backlog
2026-08-17,SHOP-36,created,Backlog
2026-08-17,SHOP-37,created,Backlog
2026-08-17,SHOP-38,created,Backlog
2026-08-17,SHOP-39,created,Backlog
2026-08-17,SHOP-40,created,Backlog
2026-08-17,SHOP-41,created,Backlog
2026-08-17,SHOP-42,created,Backlog
2026-08-17,SHOP-43,created,Backlog
2026-08-17,SHOP-44,created,Backlog
2026-08-17,SHOP-45,created,Backlog
2026-08-17,SHOP-46,created,Backlog
2026-08-17,SHOP-47,created,Backlog
2026-08-17,SHOP-48,created,Backlog
2026-08-17,SHOP-49,created,Backlog
2026-08-17,SHOP-50,created,Backlog
2026-08-17,SHOP-51,created,Backlog
2026-08-17,SHOP-52,created,Backlog
2026-08-17,SHOP-53,created,Backlog
2026-08-17,SHOP-54,created,Backlog
2026-08-17,SHOP-55,created,Backlog
2026-08-17,SHOP-56,created,Backlog
2026-08-17,SHOP-57,created,Backlog
2026-08-17,SHOP-58,created,Backlog
2026-08-17,SHOP-59,created,Backlog
2026-08-17,SHOP-60,created,Backlog
2026-08-17,SHOP-61,created,Backlog
2026-08-17,SHOP-62,created,Backlog
2026-08-17,SHOP-63,created,Backlog
2026-08-17,SHOP-64,created,Backlog
2026-08-17,SHOP-65,created,Backlog
2026-08-17,SHOP-66,created,Backlog
2026-08-17,SHOP-67,created,Backlog
2026-08-17,SHOP-68,created,Backlog
2026-08-17,SHOP-69,created,Backlog
2026-08-17,SHOP-70,created,Backlog
2026-08-17,SHOP-71,created,Backlog
2026-08-17,SHOP-72,created,Backlog
2026-08-17,SHOP-73,created,Backlog
2026-08-17,SHOP-74,created,Backlog
2026-08-17,SHOP-75,created,Backlog
2026-08-17,SHOP-76,created,Backlog
2026-08-17,SHOP-77,created,Backlog
2026-08-17,SHOP-78,created,Backlog
2026-08-17,SHOP-79,created,Backlog
2026-08-17,SHOP-80,created,Backlog
2026-08-17,SHOP-81,created,Backlog
2026-08-17,SHOP-82,created,Backlog
2026-08-17,SHOP-83,created,Backlog
2026-08-17,SHOP-84,created,Backlog
2026-08-17,SHOP-85,created,Backlog
2026-08-17,SHOP-86,created,Backlog
2026-08-17,SHOP-87,created,Backlog
2026-08-17,SHOP-88,created,Backlog
2026-08-17,SHOP-89,created,Backlog
2026-08-17,SHOP-90,created,Backlog
2026-08-17,SHOP-91,created,Backlog
2026-08-17,SHOP-92,created,Backlog
2026-08-17,SHOP-93,created,Backlog
2026-08-17,SHOP-94,created,Backlog
2026-08-17,SHOP-95,created,Backlog
2026-08-17,SHOP-96,created,Backlog
2026-08-17,SHOP-97,created,Backlog
2026-08-17,SHOP-98,created,Backlog
2026-08-17,SHOP-99,created,Backlog
2026-08-17,SHOP-100,created,Backlog
2026-08-17,SHOP-101,created,Backlog
2026-08-17,SHOP-102,created,Backlog
2026-08-17,SHOP-103,created,Backlog
2026-08-17,SHOP-104,created,Backlog
2026-08-17,SHOP-1,moved,Doing
2026-08-17,SHOP-2,moved,Doing
2026-08-17,SHOP-3,moved,Doing
2026-08-17,SHOP-4,moved,Doing
2026-08-18,SHOP-5,moved,Doing
2026-08-18,SHOP-6,moved,Doing
2026-08-18,SHOP-7,moved,Doing
2026-08-19,SHOP-1,moved,Review
2026-08-19,SHOP-2,moved,Review
2026-08-19,SHOP-8,moved,Doing
2026-08-20,SHOP-1,moved,Testing
2026-08-20,SHOP-3,moved,Review
2026-08-20,SHOP-9,moved,Doing
2026-08-20,SHOP-10,moved,Doing
2026-08-20,SHOP-11,moved,Doing
2026-08-21,SHOP-4,moved,Review
2026-08-24,SHOP-1,moved,Done
2026-08-24,SHOP-2,moved,Testing
2026-08-24,SHOP-5,moved,Review
2026-08-24,SHOP-6,moved,Review
2026-08-24,SHOP-7,moved,Review
2026-08-24,SHOP-12,moved,Doing
2026-08-24,SHOP-13,moved,Doing
2026-08-24,SHOP-104,canceled,
2026-08-25,SHOP-3,moved,Testing
2026-08-25,SHOP-4,moved,Testing
2026-08-25,SHOP-8,moved,Review
2026-08-25,SHOP-9,moved,Review
2026-08-25,SHOP-10,moved,Review
2026-08-25,SHOP-11,moved,Review
2026-08-25,SHOP-14,moved,Doing
2026-08-25,SHOP-15,moved,Doing
2026-08-25,SHOP-16,moved,Doing
2026-08-26,SHOP-5,moved,Testing
2026-08-26,SHOP-6,moved,Testing
2026-08-26,SHOP-7,moved,Testing
2026-08-26,SHOP-12,moved,Review
2026-08-26,SHOP-17,moved,Doing
2026-08-26,SHOP-18,moved,Doing
2026-08-27,SHOP-105,created,Backlog
2026-08-27,SHOP-106,created,Backlog
2026-08-27,SHOP-2,moved,Done
2026-08-27,SHOP-3,moved,Done
2026-08-27,SHOP-8,moved,Testing
2026-08-27,SHOP-9,moved,Testing
2026-08-27,SHOP-10,moved,Testing
2026-08-27,SHOP-11,moved,Testing
2026-08-27,SHOP-13,moved,Review
2026-08-27,SHOP-19,moved,Doing
2026-08-27,SHOP-20,moved,Doing
2026-08-28,SHOP-107,created,Backlog
2026-08-28,SHOP-4,moved,Done
2026-08-28,SHOP-5,moved,Done
2026-08-28,SHOP-6,moved,Done
2026-08-28,SHOP-12,moved,Testing
2026-08-28,SHOP-14,moved,Review
2026-08-28,SHOP-15,moved,Review
2026-08-28,SHOP-16,moved,Review
2026-08-28,SHOP-17,moved,Review
2026-08-28,SHOP-21,moved,Doing
2026-08-28,SHOP-22,moved,Doing
2026-08-31,SHOP-7,moved,Done
2026-08-31,SHOP-8,moved,Done
2026-08-31,SHOP-18,moved,Review
2026-08-31,SHOP-23,moved,Doing
2026-09-01,SHOP-108,created,Backlog
2026-09-01,SHOP-9,moved,Done
2026-09-01,SHOP-13,moved,Testing
2026-09-01,SHOP-14,moved,Testing
2026-09-01,SHOP-15,moved,Testing
2026-09-01,SHOP-16,moved,Testing
2026-09-01,SHOP-19,moved,Review
2026-09-01,SHOP-20,moved,Review
2026-09-01,SHOP-21,moved,Review
2026-09-01,SHOP-24,moved,Doing
2026-09-01,SHOP-25,moved,Doing
2026-09-01,SHOP-26,moved,Doing
2026-09-01,SHOP-27,moved,Doing
2026-09-02,SHOP-10,moved,Done
2026-09-02,SHOP-11,moved,Done
2026-09-02,SHOP-17,moved,Testing
2026-09-02,SHOP-18,moved,Testing
2026-09-02,SHOP-22,moved,Review
2026-09-02,SHOP-23,moved,Review
2026-09-02,SHOP-24,moved,Review
2026-09-02,SHOP-28,moved,Doing
2026-09-02,SHOP-29,moved,Doing
2026-09-02,SHOP-30,moved,Doing
2026-09-02,SHOP-31,moved,Doing
2026-09-03,SHOP-12,moved,Done
2026-09-03,SHOP-13,moved,Done
2026-09-03,SHOP-14,moved,Done
2026-09-03,SHOP-19,moved,Testing
2026-09-03,SHOP-25,moved,Review
2026-09-03,SHOP-26,moved,Review
2026-09-03,SHOP-32,moved,Doing
2026-09-03,SHOP-33,moved,Doing
2026-09-03,SHOP-34,moved,Doing
2026-09-04,SHOP-109,created,Backlog
2026-09-04,SHOP-15,moved,Done
2026-09-04,SHOP-20,moved,Testing
2026-09-04,SHOP-21,moved,Testing
2026-09-04,SHOP-22,moved,Testing
2026-09-07,SHOP-110,created,Backlog
2026-09-07,SHOP-16,moved,Done
2026-09-07,SHOP-23,moved,Testing
2026-09-10,SHOP-17,moved,Done
2026-09-10,SHOP-24,moved,Testing
2026-09-10,SHOP-27,moved,Review
2026-09-10,SHOP-28,moved,Review
2026-09-10,SHOP-35,moved,Doing
2026-09-10,SHOP-36,moved,Doing
2026-09-11,SHOP-18,moved,Done
2026-09-11,SHOP-19,moved,Done
2026-09-11,SHOP-20,moved,Done
2026-09-11,SHOP-25,moved,Testing
2026-09-11,SHOP-26,moved,Testing
2026-09-11,SHOP-27,moved,Testing
2026-09-11,SHOP-29,moved,Review
2026-09-14,SHOP-111,created,Backlog
2026-09-14,SHOP-21,moved,Done
2026-09-14,SHOP-22,moved,Done
2026-09-14,SHOP-28,moved,Testing
2026-09-14,SHOP-37,moved,Doing
2026-09-15,SHOP-23,moved,Done
2026-09-15,SHOP-24,moved,Done
2026-09-15,SHOP-30,moved,Review
2026-09-15,SHOP-31,moved,Review
2026-09-15,SHOP-38,moved,Doing
2026-09-15,SHOP-39,moved,Doing
2026-09-16,SHOP-29,moved,Testing
2026-09-17,SHOP-112,created,Backlog
2026-09-17,SHOP-113,created,Backlog
2026-09-17,SHOP-25,moved,Done
2026-09-17,SHOP-26,moved,Done
2026-09-17,SHOP-32,moved,Review
2026-09-17,SHOP-40,moved,Doing
2026-09-17,SHOP-113,canceled,
2026-09-18,SHOP-33,moved,Review
2026-09-18,SHOP-41,moved,Doing
2026-09-21,SHOP-27,moved,Done
2026-09-21,SHOP-30,moved,Testing
2026-09-21,SHOP-31,moved,Testing
2026-09-21,SHOP-34,moved,Review
2026-09-21,SHOP-35,moved,Review
2026-09-21,SHOP-36,moved,Review
2026-09-21,SHOP-42,moved,Doing
2026-09-21,SHOP-43,moved,Doing
2026-09-22,SHOP-114,created,Backlog
2026-09-22,SHOP-115,created,Backlog
2026-09-22,SHOP-28,moved,Done
2026-09-22,SHOP-32,moved,Testing
2026-09-22,SHOP-33,moved,Testing
2026-09-22,SHOP-34,moved,Testing
2026-09-22,SHOP-37,moved,Review
2026-09-22,SHOP-44,moved,Doing
2026-09-22,SHOP-45,moved,Doing
2026-09-22,SHOP-28,reopened,Doing
2026-09-23,SHOP-29,moved,Done
2026-09-23,SHOP-35,moved,Testing
2026-09-23,SHOP-38,moved,Review
2026-09-23,SHOP-39,moved,Review
2026-09-24,SHOP-30,moved,Done
2026-09-24,SHOP-31,moved,Done
2026-09-24,SHOP-36,moved,Testing
2026-09-24,SHOP-37,moved,Testing
2026-09-24,SHOP-38,moved,Testing
2026-09-24,SHOP-40,moved,Review
2026-09-25,SHOP-116,created,Backlog
2026-09-25,SHOP-32,moved,Done
2026-09-25,SHOP-33,moved,Done
2026-09-25,SHOP-34,moved,Done
2026-09-25,SHOP-39,moved,Testing
2026-09-25,SHOP-46,moved,Doing
2026-09-28,SHOP-47,moved,Doing
2026-09-29,SHOP-41,moved,Review
2026-09-29,SHOP-48,moved,Doing
2026-09-30,SHOP-117,created,Backlog
2026-09-30,SHOP-118,created,Backlog
2026-09-30,SHOP-35,moved,Done
2026-09-30,SHOP-40,moved,Testing
2026-10-01,SHOP-119,created,Backlog
2026-10-01,SHOP-41,moved,Testing
2026-10-01,SHOP-42,moved,Review
2026-10-01,SHOP-49,moved,Doing
2026-10-02,SHOP-120,created,Backlog
2026-10-02,SHOP-43,moved,Review
2026-10-05,SHOP-36,moved,Done
2026-10-05,SHOP-37,moved,Done
2026-10-05,SHOP-42,moved,Testing
2026-10-05,SHOP-50,moved,Doing
2026-10-06,SHOP-43,moved,Testing
2026-10-06,SHOP-44,moved,Review
2026-10-06,SHOP-45,moved,Review
2026-10-06,SHOP-28,moved,Review
2026-10-06,SHOP-51,moved,Doing
2026-10-06,SHOP-52,moved,Doing
2026-10-06,SHOP-53,moved,Doing
2026-10-06,SHOP-37,reopened,Doing
2026-10-07,SHOP-44,moved,Testing
2026-10-07,SHOP-45,moved,Testing
2026-10-07,SHOP-36,reopened,Doing
2026-10-08,SHOP-38,moved,Done
2026-10-08,SHOP-39,moved,Done
2026-10-08,SHOP-40,moved,Done
2026-10-09,SHOP-41,moved,Done
2026-10-09,SHOP-42,moved,Done
2026-10-09,SHOP-42,reopened,Doing
2026-10-09,SHOP-120,canceled,
2026-10-12,SHOP-46,moved,Review
2026-10-12,SHOP-47,moved,Review
2026-10-13,SHOP-48,moved,Review
2026-10-13,SHOP-49,moved,Review
2026-10-13,SHOP-54,moved,Doing
2026-10-14,SHOP-121,created,Backlog
2026-10-14,SHOP-122,created,Backlog
2026-10-14,SHOP-123,created,Backlog
2026-10-14,SHOP-124,created,Backlog
2026-10-14,SHOP-125,created,Backlog
2026-10-14,SHOP-126,created,Backlog
2026-10-14,SHOP-127,created,Backlog
2026-10-14,SHOP-43,moved,Done
2026-10-14,SHOP-28,moved,Testing
2026-10-14,SHOP-46,moved,Testing
2026-10-14,SHOP-50,moved,Review
2026-10-14,SHOP-51,moved,Review
2026-10-14,SHOP-55,moved,Doing
2026-10-14,SHOP-56,moved,Doing
2026-10-15,SHOP-44,moved,Done
2026-10-15,SHOP-45,moved,Done
2026-10-15,SHOP-28,moved,Done
2026-10-15,SHOP-47,moved,Testing
2026-10-15,SHOP-48,moved,Testing
2026-10-15,SHOP-49,moved,Testing
2026-10-15,SHOP-52,moved,Review
2026-10-15,SHOP-53,moved,Review
2026-10-15,SHOP-57,moved,Doing
2026-10-15,SHOP-58,moved,Doing
2026-10-16,SHOP-46,moved,Done
2026-10-16,SHOP-50,moved,Testing
2026-10-16,SHOP-51,moved,Testing
2026-10-16,SHOP-52,moved,Testing
2026-10-16,SHOP-37,moved,Review
2026-10-16,SHOP-36,moved,Review
2026-10-16,SHOP-42,moved,Review
2026-10-16,SHOP-54,moved,Review
2026-10-16,SHOP-55,moved,Review
2026-10-16,SHOP-59,moved,Doing
2026-10-16,SHOP-60,moved,Doing
2026-10-19,SHOP-47,moved,Done
2026-10-19,SHOP-53,moved,Testing
2026-10-19,SHOP-37,moved,Testing
2026-10-19,SHOP-61,moved,Doing
2026-10-19,SHOP-62,moved,Doing
2026-10-20,SHOP-36,moved,Testing
2026-10-20,SHOP-42,moved,Testing
2026-10-21,SHOP-48,moved,Done
2026-10-21,SHOP-49,moved,Done
2026-10-21,SHOP-50,moved,Done
2026-10-21,SHOP-54,moved,Testing
2026-10-21,SHOP-56,moved,Review
2026-10-21,SHOP-63,moved,Doing
2026-10-21,SHOP-64,moved,Doing
2026-10-22,SHOP-128,created,Backlog
2026-10-22,SHOP-51,moved,Done
2026-10-22,SHOP-52,moved,Done
2026-10-22,SHOP-57,moved,Review
2026-10-22,SHOP-58,moved,Review
2026-10-22,SHOP-59,moved,Review
2026-10-22,SHOP-60,moved,Review
2026-10-22,SHOP-65,moved,Doing
2026-10-22,SHOP-66,moved,Doing
2026-10-22,SHOP-67,moved,Doing
2026-10-22,SHOP-68,moved,Doing
2026-10-23,SHOP-53,moved,Done
2026-10-23,SHOP-55,moved,Testing
2026-10-23,SHOP-56,moved,Testing
2026-10-23,SHOP-57,moved,Testing
2026-10-23,SHOP-58,moved,Testing
2026-10-23,SHOP-61,moved,Review
2026-10-23,SHOP-69,moved,Doing
2026-10-26,SHOP-37,moved,Done
2026-10-26,SHOP-36,moved,Done
2026-10-26,SHOP-42,moved,Done
2026-10-26,SHOP-59,moved,Testing
2026-10-26,SHOP-62,moved,Review
2026-10-26,SHOP-70,moved,Doing
2026-10-26,SHOP-128,canceled,
2026-10-27,SHOP-54,moved,Done
2026-10-27,SHOP-55,moved,Done
2026-10-27,SHOP-56,moved,Done
2026-10-27,SHOP-63,moved,Review
2026-10-27,SHOP-64,moved,Review
2026-10-28,SHOP-129,created,Backlog
2026-10-28,SHOP-57,moved,Done
2026-10-28,SHOP-58,moved,Done
2026-10-28,SHOP-60,moved,Testing
2026-10-28,SHOP-61,moved,Testing
2026-10-28,SHOP-65,moved,Review
2026-10-28,SHOP-66,moved,Review
2026-10-28,SHOP-67,moved,Review
2026-10-28,SHOP-71,moved,Doing
2026-10-28,SHOP-72,moved,Doing
2026-10-28,SHOP-73,moved,Doing
2026-10-28,SHOP-74,moved,Doing
2026-10-29,SHOP-130,created,Backlog
2026-10-29,SHOP-59,moved,Done
2026-10-29,SHOP-62,moved,Testing
2026-10-29,SHOP-63,moved,Testing
2026-10-29,SHOP-64,moved,Testing
2026-10-29,SHOP-68,moved,Review
2026-10-30,SHOP-60,moved,Done
2026-10-30,SHOP-61,moved,Done
2026-10-30,SHOP-65,moved,Testing
2026-10-30,SHOP-66,moved,Testing
2026-10-30,SHOP-69,moved,Review
2026-10-30,SHOP-75,moved,Doing
2026-10-30,SHOP-76,moved,Doing
2026-11-02,SHOP-77,moved,Doing
2026-11-03,SHOP-67,moved,Testing
2026-11-03,SHOP-70,moved,Review
2026-11-03,SHOP-71,moved,Review
2026-11-03,SHOP-78,moved,Doing
2026-11-03,SHOP-79,moved,Doing
2026-11-04,SHOP-62,moved,Done
2026-11-04,SHOP-63,moved,Done
2026-11-04,SHOP-68,moved,Testing
2026-11-04,SHOP-72,moved,Review
2026-11-04,SHOP-73,moved,Review
2026-11-04,SHOP-74,moved,Review
2026-11-04,SHOP-80,moved,Doing
2026-11-04,SHOP-81,moved,Doing
2026-11-05,SHOP-131,created,Backlog
2026-11-05,SHOP-64,moved,Done
2026-11-05,SHOP-69,moved,Testing
2026-11-05,SHOP-70,moved,Testing
2026-11-05,SHOP-75,moved,Review
2026-11-05,SHOP-76,moved,Review
2026-11-05,SHOP-77,moved,Review
2026-11-05,SHOP-82,moved,Doing
2026-11-05,SHOP-83,moved,Doing
2026-11-06,SHOP-132,created,Backlog
2026-11-06,SHOP-65,moved,Done
2026-11-06,SHOP-66,moved,Done
2026-11-06,SHOP-71,moved,Testing
2026-11-06,SHOP-72,moved,Testing
2026-11-06,SHOP-73,moved,Testing
2026-11-06,SHOP-74,moved,Testing
2026-11-06,SHOP-78,moved,Review
2026-11-06,SHOP-84,moved,Doing
2026-11-06,SHOP-85,moved,Doing
2026-11-09,SHOP-133,created,Backlog
2026-11-09,SHOP-67,moved,Done
2026-11-09,SHOP-75,moved,Testing
2026-11-09,SHOP-76,moved,Testing
2026-11-09,SHOP-79,moved,Review
2026-11-09,SHOP-86,moved,Doing
2026-11-09,SHOP-87,moved,Doing
2026-11-09,SHOP-67,reopened,Doing
2026-11-09,SHOP-133,canceled,
2026-11-10,SHOP-68,moved,Done
2026-11-10,SHOP-69,moved,Done
2026-11-10,SHOP-77,moved,Testing
2026-11-10,SHOP-80,moved,Review
2026-11-10,SHOP-81,moved,Review
2026-11-10,SHOP-88,moved,Doing
2026-11-11,SHOP-70,moved,Done
2026-11-11,SHOP-71,moved,Done
2026-11-11,SHOP-72,moved,Done
2026-11-11,SHOP-78,moved,Testing
2026-11-11,SHOP-79,moved,Testing
2026-11-11,SHOP-80,moved,Testing
2026-11-11,SHOP-82,moved,Review
2026-11-11,SHOP-83,moved,Review
2026-11-11,SHOP-84,moved,Review
2026-11-11,SHOP-85,moved,Review
2026-11-11,SHOP-86,moved,Review
2026-11-11,SHOP-89,moved,Doing
2026-11-11,SHOP-90,moved,Doing
2026-11-12,SHOP-134,created,Backlog
2026-11-12,SHOP-73,moved,Done
2026-11-12,SHOP-81,moved,Testing
2026-11-12,SHOP-82,moved,Testing
2026-11-12,SHOP-83,moved,Testing
2026-11-12,SHOP-91,moved,Doing
2026-11-12,SHOP-92,moved,Doing
2026-11-12,SHOP-93,moved,Doing
2026-11-13,SHOP-74,moved,Done
2026-11-13,SHOP-75,moved,Done
2026-11-13,SHOP-76,moved,Done
2026-11-13,SHOP-77,moved,Done
2026-11-13,SHOP-78,moved,Done
2026-11-13,SHOP-84,moved,Testing
2026-11-13,SHOP-87,moved,Review
2026-11-13,SHOP-67,moved,Review
2026-11-13,SHOP-94,moved,Doing
2026-11-16,SHOP-79,moved,Done
2026-11-16,SHOP-80,moved,Done
2026-11-16,SHOP-81,moved,Done
2026-11-16,SHOP-85,moved,Testing
2026-11-16,SHOP-86,moved,Testing
2026-11-16,SHOP-88,moved,Review
2026-11-16,SHOP-89,moved,Review
2026-11-16,SHOP-90,moved,Review
2026-11-16,SHOP-91,moved,Review
2026-11-16,SHOP-95,moved,Doing
2026-11-16,SHOP-96,moved,Doing
2026-11-17,SHOP-135,created,Backlog
2026-11-17,SHOP-82,moved,Done
2026-11-17,SHOP-83,moved,Done
2026-11-17,SHOP-84,moved,Done
2026-11-17,SHOP-87,moved,Testing
2026-11-17,SHOP-67,moved,Testing
2026-11-17,SHOP-88,moved,Testing
2026-11-17,SHOP-89,moved,Testing
2026-11-17,SHOP-92,moved,Review
2026-11-17,SHOP-97,moved,Doing
2026-11-17,SHOP-98,moved,Doing
2026-11-18,SHOP-85,moved,Done
2026-11-18,SHOP-86,moved,Done
2026-11-18,SHOP-87,moved,Done
2026-11-18,SHOP-67,moved,Done
2026-11-18,SHOP-88,moved,Done
2026-11-18,SHOP-93,moved,Review
2026-11-18,SHOP-99,moved,Doing
2026-11-18,SHOP-100,moved,Doing
2026-11-18,SHOP-101,moved,Doing
2026-11-19,SHOP-90,moved,Testing
2026-11-19,SHOP-91,moved,Testing
2026-11-19,SHOP-94,moved,Review
2026-11-19,SHOP-95,moved,Review
2026-11-19,SHOP-96,moved,Review
2026-11-19,SHOP-97,moved,Review
2026-11-19,SHOP-102,moved,Doing
2026-11-19,SHOP-103,moved,Doing
2026-11-19,SHOP-105,moved,Doing
2026-11-20,SHOP-136,created,Backlog
2026-11-20,SHOP-89,moved,Done
2026-11-20,SHOP-90,moved,Done
2026-11-20,SHOP-92,moved,Testing
2026-11-20,SHOP-106,moved,Doing
2026-11-20,SHOP-90,reopened,Doing
2026-11-23,SHOP-137,created,Backlog
2026-11-23,SHOP-91,moved,Done
2026-11-23,SHOP-98,moved,Review
2026-11-23,SHOP-99,moved,Review
2026-11-23,SHOP-100,moved,Review
2026-11-23,SHOP-107,moved,Doing
2026-11-24,SHOP-93,moved,Testing
2026-11-24,SHOP-101,moved,Review
2026-11-24,SHOP-102,moved,Review
2026-11-24,SHOP-103,moved,Review
2026-11-24,SHOP-108,moved,Doing
2026-11-24,SHOP-109,moved,Doing
2026-11-25,SHOP-92,moved,Done
2026-11-25,SHOP-94,moved,Testing
2026-11-25,SHOP-105,moved,Review
2026-11-25,SHOP-110,moved,Doing
2026-11-25,SHOP-111,moved,Doing
2026-11-26,SHOP-93,moved,Done
2026-11-26,SHOP-112,moved,Doing
2026-11-27,SHOP-95,moved,Testing
2026-11-27,SHOP-96,moved,Testing
2026-11-30,SHOP-94,moved,Done
2026-11-30,SHOP-106,moved,Review
2026-11-30,SHOP-90,moved,Review
2026-12-01,SHOP-138,created,Backlog
2026-12-01,SHOP-95,moved,Done
2026-12-01,SHOP-97,moved,Testing
2026-12-01,SHOP-107,moved,Review
2026-12-01,SHOP-114,moved,Doing
2026-12-01,SHOP-115,moved,Doing
2026-12-01,SHOP-116,moved,Doing
2026-12-02,SHOP-139,created,Backlog
2026-12-02,SHOP-96,moved,Done
2026-12-02,SHOP-98,moved,Testing
2026-12-02,SHOP-108,moved,Review
2026-12-02,SHOP-117,moved,Doing
2026-12-03,SHOP-97,moved,Done
2026-12-03,SHOP-109,moved,Review
2026-12-03,SHOP-118,moved,Doing
2026-12-04,SHOP-140,created,Backlog
2026-12-04,SHOP-99,moved,Testing
2026-12-04,SHOP-110,moved,Review
2026-12-04,SHOP-111,moved,Review
2026-12-04,SHOP-112,moved,Review
2026-12-04,SHOP-119,moved,Doing
2026-12-04,SHOP-121,moved,Doing
2026-12-04,SHOP-97,reopened,Doing
2026-12-07,SHOP-98,moved,Done
2026-12-07,SHOP-114,moved,Review
2026-12-07,SHOP-115,moved,Review
2026-12-07,SHOP-116,moved,Review
2026-12-07,SHOP-122,moved,Doing
2026-12-08,SHOP-117,moved,Review
2026-12-08,SHOP-118,moved,Review
2026-12-08,SHOP-123,moved,Doing
2026-12-08,SHOP-124,moved,Doing
2026-12-09,SHOP-99,moved,Done
2026-12-09,SHOP-119,moved,Review
2026-12-09,SHOP-121,moved,Review
2026-12-09,SHOP-125,moved,Doing
2026-12-09,SHOP-126,moved,Doing
2026-12-09,SHOP-127,moved,Doing
2026-12-10,SHOP-100,moved,Testing
2026-12-10,SHOP-97,moved,Review
2026-12-10,SHOP-129,moved,Doing
2026-12-10,SHOP-130,moved,Doing
2026-12-11,SHOP-122,moved,Review
2026-12-11,SHOP-123,moved,Review
2026-12-11,SHOP-131,moved,Doing
2026-12-11,SHOP-132,moved,Doing
2026-12-14,SHOP-141,created,Backlog
2026-12-14,SHOP-124,moved,Review
2026-12-14,SHOP-134,moved,Doing
2026-12-15,SHOP-125,moved,Review
2026-12-15,SHOP-126,moved,Review
2026-12-15,SHOP-127,moved,Review
2026-12-15,SHOP-129,moved,Review
2026-12-15,SHOP-135,moved,Doing
2026-12-15,SHOP-136,moved,Doing
2026-12-15,SHOP-137,moved,Doing
2026-12-15,SHOP-138,moved,Doing
2026-12-15,SHOP-99,reopened,Doing
2026-12-16,SHOP-101,moved,Testing
2026-12-16,SHOP-102,moved,Testing
2026-12-16,SHOP-130,moved,Review
2026-12-16,SHOP-131,moved,Review
2026-12-16,SHOP-132,moved,Review
2026-12-16,SHOP-134,moved,Review
2026-12-16,SHOP-139,moved,Doing
2026-12-16,SHOP-140,moved,Doing
2026-12-17,SHOP-103,moved,Testing
2026-12-17,SHOP-135,moved,Review
2026-12-17,SHOP-136,moved,Review
2026-12-17,SHOP-137,moved,Review
2026-12-17,SHOP-141,moved,Doing
2026-12-18,SHOP-105,moved,Testing
2026-12-18,SHOP-138,moved,Review
