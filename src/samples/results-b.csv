1,合格
2,合格
3,不合格
4,合格
6,不合格
7,合格
8,不合格
9,合格
10,合格
11,合格
12,不合格
13,合格
14,不合格
15,不合格
16,合格
17,不合格
18,不合格
19,不合格
20,不合格
21,合格
22,不合格
23,不合格
24,不合格
25,合格
26,不合格
27,不合格
28,不合格
29,合格
30,合格
31,合格
32,合格
33,不合格
34,不合格
35,不合格
36,合格
37,不合格
38,合格
39,不合格
40,合格
41,合格
42,合格
43,合格
44,合格
45,不合格
46,不合格
47,不合格
48,合格
49,不合格
50,不合格
51,不合格
52,不合格
53,不合格
54,合格
55,不合格
56,不合格
57,不合格
58,合格
59,合格
60,不合格
61,合格
62,合格
63,不合格
64,合格
65,合格
66,合格
67,合格
68,合格
69,合格
70,合格
71,不合格
72,不合格
73,不合格
74,不合格
75,不合格
76,合格
77,合格
78,不合格
79,合格
80,合格
81,合格
82,不合格
83,合格
84,不合格
85,合格
86,不合格
87,不合格
88,合格
89,不合格
90,合格
91,不合格
92,不合格
93,不合格
94,不合格
95,合格
96,不合格
97,合格
98,不合格
99,不合格
100,合格
101,合格
102,不合格
103,合格
104,不合格
105,合格
106,合格
107,不合格
108,合格
109,合格
110,合格
111,不合格
112,不合格
113,不合格
114,不合格
115,不合格
116,合格
117,合格
118,不合格
119,合格
120,不合格
121,合格
122,不合格
123,不合格
124,合格
125,不合格
126,合格
127,不合格
128,不合格
129,合格
130,合格
131,不合格
132,不合格
133,不合格
134,不合格
135,不合格
136,不合格
137,不合格
138,不合格
139,不合格
140,不合格
141,合格
142,不合格
143,不合格
144,不合格
145,合格
146,不合格
147,不合格
148,不合格
149,不合格
150,不合格
151,不合格
152,不合格
153,合格
154,不合格
155,不合格
156,合格
157,不合格
158,合格
159,不合格
160,不合格
161,不合格
162,不合格
163,不合格
164,不合格
165,不合格
166,合格
167,不合格
168,合格
169,不合格
170,不合格
171,合格
172,合格
173,合格
174,不合格
175,合格
176,不合格
177,合格
178,不合格
179,合格
180,合格
181,不合格
182,不合格
183,不合格
184,合格
185,不合格
186,不合格
187,不合格
188,合格
189,不合格
190,合格
191,合格
192,合格
193,不合格
194,合格
195,不合格
196,不合格
197,合格
198,合格
199,不合格
200,合格
201,不合格
202,合格
203,合格
204,不合格
205,不合格
206,不合格
207,合格
208,不合格
209,合格
210,合格
211,不合格
212,不合格
213,合格
214,不合格
215,不合格
216,合格
217,合格
218,合格
219,不合格
220,不合格
221,合格
222,合格
223,不合格
224,合格
225,合格
226,合格
227,合格
228,合格
229,不合格
230,合格
231,合格
232,合格
233,合格
234,合格
235,不合格
236,合格
237,合格
238,不合格
239,不合格
240,合格
241,合格
242,合格
243,合格
244,合格
245,合格
246,不合格
247,合格
248,不合格
249,合格
250,合格
251,合格
252,不合格
253,不合格
254,不合格
255,合格
256,合格
257,不合格
258,不合格
259,不合格
260,不合格
261,合格
262,合格
263,合格
264,合格
265,不合格
266,不合格
267,不合格
268,合格
269,合格
270,不合格
271,不合格
272,不合格
273,不合格
274,不合格
275,合格
276,不合格
277,不合格
278,合格
279,合格
280,不合格
281,合格
282,合格
283,不合格
284,合格
285,合格
286,不合格
287,不合格
288,合格
289,合格
290,合格
291,不合格
292,合格
293,合格
294,合格
295,不合格
296,不合格
297,合格
298,合格
299,合格
300,不合格
301,不合格
302,不合格
303,不合格
304,合格
305,合格
306,不合格
307,合格
308,不合格
309,不合格
310,合格
311,不合格
312,不合格
313,合格
314,不合格
315,合格
316,不合格
317,合格
318,合格
319,不合格
320,不合格
321,合格
322,不合格
323,合格
324,不合格
325,不合格
326,不合格
327,不合格
328,不合格
329,合格
330,不合格
331,不合格
332,合格
333,合格
334,不合格
335,合格
336,合格
337,不合格
338,合格
339,合格
340,不合格
341,不合格
342,不合格
343,不合格
344,不合格
345,合格
346,合格
347,不合格
348,不合格
349,合格
350,合格
351,合格
352,不合格
353,合格
354,合格
355,不合格
356,合格
357,合格
358,不合格
359,不合格
360,不合格
361,不合格
362,不合格
363,合格
364,合格
365,合格
366,不合格
367,合格
368,合格
369,合格
370,不合格
371,不合格
372,不合格
373,不合格
374,不合格
375,不合格
376,不合格
377,合格
378,合格
379,不合格
380,不合格
381,合格
382,合格
383,不合格
384,合格
385,合格
386,合格
387,合格
388,不合格
389,不合格
390,合格
391,不合格
392,不合格
393,合格
394,不合格
395,不合格
396,合格
397,不合格
398,合格
399,不合格
400,合格
401,合格
402,合格
403,不合格
404,不合格
405,不合格
406,不合格
407,合格
408,合格
409,不合格
410,不合格
411,合格
412,不合格
413,不合格
414,不合格
415,不合格
416,合格
417,合格
418,不合格
419,合格
420,不合格
421,合格
422,合格
423,合格
424,合格
425,不合格
426,不合格
427,不合格
428,不合格
429,不合格
430,不合格
431,合格
432,合格
433,不合格
434,合格
435,不合格
436,合格
437,合格
438,合格
439,不合格
440,合格
441,合格
442,不合格
443,合格
444,合格
445,不合格
446,不合格
447,不合格
448,不合格
449,不合格
450,不合格
451,不合格
452,不合格
453,合格
454,合格
455,合格
456,不合格
457,不合格
458,合格
459,不合格
460,合格
461,不合格
462,不合格
463,不合格
464,不合格
465,不合格
466,不合格
467,合格
468,合格
469,合格
470,不合格
471,合格
472,合格
473,合格
474,不合格
475,不合格
476,合格
477,合格
478,不合格
479,合格
480,合格
481,不合格
482,合格
483,合格
484,合格
485,不合格
486,合格
487,不合格
488,合格
489,不合格
490,不合格
491,不合格
492,合格
493,合格
494,合格
495,合格
496,不合格
497,不合格
498,不合格
499,合格
500,合格
501,不合格
502,不合格
503,不合格
504,合格
505,合格
506,合格
507,合格
508,不合格
509,不合格
510,合格
511,合格
512,合格
513,合格
514,合格
515,不合格
516,不合格
517,合格
518,合格
519,合格
520,合格
521,合格
522,合格
523,合格
524,不合格
525,合格
526,不合格
527,不合格
528,不合格
529,不合格
530,不合格
531,合格
532,不合格
533,不合格
534,合格
535,不合格
536,合格
537,合格
538,不合格
539,不合格
540,不合格
541,合格
542,不合格
543,不合格
544,合格
545,合格
546,合格
547,合格
548,不合格
549,合格
550,不合格
551,不合格
552,不合格
553,合格
554,不合格
555,不合格
556,不合格
557,合格
558,合格
559,合格
560,不合格
561,不合格
562,不合格
563,不合格
564,不合格
565,合格
566,合格
567,合格
568,不合格
569,合格
570,不合格
571,不合格
572,合格
573,不合格
574,合格
575,合格
576,合格
577,合格
578,不合格
579,合格
580,不合格
581,合格
582,合格
583,不合格
584,合格
585,不合格
586,合格
587,合格
588,不合格
589,合格
590,合格
591,合格
592,合格
593,不合格
594,不合格
595,不合格
596,不合格
597,不合格
598,不合格
599,不合格
600,不合格
601,合格
602,不合格
603,合格
604,合格
605,不合格
606,不合格
607,不合格
608,合格
609,合格
610,合格
611,合格
612,合格
613,不合格
614,合格
615,合格
616,不合格
617,合格
618,不合格
619,合格
620,合格
621,不合格
622,合格
623,合格
624,不合格
625,合格
626,不合格
627,合格
628,不合格
629,不合格
630,不合格
631,合格
632,合格
633,合格
634,合格
635,不合格
636,不合格
637,合格
638,不合格
639,不合格
640,不合格
641,合格
642,合格
643,合格
644,合格
645,合格
646,不合格
647,合格
648,合格
649,合格
650,不合格
651,不合格
652,不合格
653,合格
654,合格
655,不合格
656,不合格
657,合格
658,不合格
659,合格
660,不合格
661,不合格
662,不合格
663,不合格
664,合格
665,合格
666,不合格
667,合格
668,合格
669,不合格
670,不合格
671,合格
672,不合格
673,不合格
674,不合格
675,合格
676,不合格
677,不合格
678,不合格
679,合格
680,合格
681,合格
682,不合格
683,不合格
684,不合格
685,不合格
686,合格
687,合格
688,合格
689,不合格
690,不合格
691,合格
692,不合格
693,合格
694,不合格
695,不合格
696,不合格
697,不合格
698,合格
699,合格
700,合格
701,合格
702,合格
703,合格
704,不合格
705,不合格
706,合格
707,合格
708,合格
709,合格
710,不合格
711,不合格
712,不合格
713,不合格
714,不合格
715,合格
716,不合格
717,不合格
718,合格
719,不合格
720,不合格
721,不合格
722,不合格
723,合格
724,合格
725,不合格
726,不合格
727,合格
728,不合格
729,合格
730,合格
731,不合格
732,合格
733,合格
734,合格
735,不合格
736,合格
737,合格
738,合格
739,不合格
740,不合格
741,合格
742,合格
743,不合格
744,合格
745,不合格
746,不合格
747,合格
748,不合格
749,合格
750,合格
751,合格
752,合格
753,不合格
754,不合格
755,不合格
756,合格
757,合格
758,合格
759,不合格
760,合格
761,不合格
762,不合格
763,不合格
764,不合格
765,不合格
766,合格
767,不合格
768,合格
769,合格
770,不合格
771,不合格
772,合格
773,合格
774,合格
775,合格
776,合格
777,不合格
778,不合格
779,不合格
780,不合格
781,不合格
782,合格
783,不合格
784,不合格
785,不合格
786,不合格
787,合格
788,不合格
789,不合格
790,不合格
791,不合格
792,合格
793,合格
794,不合格
795,合格
796,合格
797,合格
798,合格
799,合格
800,不合格
801,合格
802,不合格
803,不合格
804,合格
805,合格
806,不合格
807,不合格
808,合格
809,不合格
810,不合格
811,不合格
812,合格
813,不合格
814,合格
815,不合格
816,不合格
817,合格
818,不合格
819,不合格
820,不合格
821,不合格
822,合格
823,不合格
824,不合格
825,合格
826,合格
827,不合格
828,合格
829,不合格
830,不合格
831,不合格
832,不合格
833,合格
834,不合格
835,合格
836,合格
837,不合格
838,不合格
839,合格
840,合格
841,不合格
842,不合格
843,合格
844,不合格
845,不合格
846,不合格
847,合格
848,不合格
849,不合格
850,合格
851,不合格
852,合格
853,合格
854,合格
855,不合格
856,合格
857,合格
858,不合格
859,不合格
860,不合格
861,不合格
862,不合格
863,合格
864,合格
865,合格
866,合格
867,不合格
868,合格
869,合格
870,不合格
871,不合格
872,不合格
873,不合格
874,合格
875,合格
876,合格
877,不合格
878,合格
879,合格
880,合格
881,不合格
882,合格
883,合格
884,不合格
885,不合格
886,不合格
887,不合格
888,合格
889,合格
890,不合格
891,不合格
892,不合格
893,合格
894,不合格
895,合格
896,合格
897,不合格
898,不合格
899,不合格
900,不合格
901,合格
902,合格
903,不合格
904,合格
905,合格
906,合格
907,合格
908,不合格
909,不合格
910,不合格
911,合格
912,合格
913,合格
914,不合格
915,合格
916,合格
917,不合格
918,合格
919,不合格
920,不合格
921,合格
922,合格
923,不合格
924,合格
925,合格
926,不合格
927,不合格
928,合格
929,不合格
930,不合格
931,不合格
932,不合格
933,不合格
934,合格
935,不合格
936,合格
937,合格
938,不合格
939,不合格
940,不合格
941,不合格
942,合格
943,不合格
944,不合格
945,合格
946,合格
947,不合格
948,合格
949,不合格
950,不合格
951,合格
952,不合格
953,不合格
954,合格
955,不合格
956,合格
957,不合格
958,合格
959,合格
960,合格
961,不合格
962,不合格
963,合格
964,合格
965,不合格
966,不合格
967,不合格
968,不合格
969,不合格
970,合格
971,不合格
972,合格
973,不合格
974,合格
975,合格
976,不合格
977,不合格
978,不合格
979,不合格
980,不合格
981,合格
982,不合格
983,合格
984,不合格
985,合格
986,合格
987,不合格
988,合格
989,不合格
990,不合格
991,不合格
992,合格
993,不合格
994,合格
995,合格
996,合格
997,不合格
998,不合格
999,合格
1000,不合格
