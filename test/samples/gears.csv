# truck 17
speed,rpm
500,15000
492,14760
488,14640
504,15120
507,15210
506,15180
488,14640
490,14700
473,14190
482,14460
478,14340
485,14550
476,14280
483,14490
473,14190
485,14550
465,13950
478,14340
484,14520
468,14040
465,13950
464,13920
445,13350
462,13860
448,13440
428,12840
414,12420
420,12600
410,12300
412,12360
410,12300
401,12030
412,12360
419,12570
433,12990
418,12540
412,12360
398,11940
416,12480
427,12810
429,12870
438,13140
434,13020
428,12840
443,13290
441,13230
438,13140
449,13470
438,13140
449,13470
463,13890
473,14190
458,13740
453,13590
466,13980
477,14310
489,14670
504,15120
492,14760
502,15060
517,15510
531,15930
535,16050
537,16110
543,16290
563,16890
545,16350
564,16920
575,17250
571,17130
585,17550
601,18030
593,17790
579,17370
581,17430
567,17010
559,16770
552,16560
559,16770
557,16710
566,16980
583,17490
575,17250
584,17520
595,17850
606,18180
587,17610
585,17550
598,17940
612,18360
631,18930
620,18600
604,18120
618,18540
609,18270
596,17880
593,17790
600,18000
613,18390
622,18660
616,18480
597,17910
584,17520
591,17730
598,17940
597,17910
593,17790
606,18180
624,18720
631,18930
611,18330
593,17790
576,17280
577,17310
579,17370
563,16890
583,17490
581,17430
584,17520
574,17220
577,17310
559,16770
572,17160
562,16860
554,16620
567,17010
570,17100
550,16500
533,15990
519,15570
522,15660
512,15360
526,15780
544,16320
556,16680
562,16860
551,16530
540,16200
558,16740
564,16920
574,17220
592,17760
576,17280
593,17790
610,18300
596,17880
608,18240
614,18420
612,18360
594,17820
575,17250
558,16740
538,16140
551,16530
542,16260
553,16590
567,17010
587,17610
607,18210
597,17910
590,17700
610,18300
607,18210
601,18030
589,17670
583,17490
584,17520
601,18030
613,18390
619,18570
600,18000
619,18570
623,18690
639,19170
619,18570
632,18960
648,19440
638,19140
630,18900
612,18360
599,17970
588,17640
573,17190
592,17760
601,18030
583,17490
565,16950
552,16560
572,17160
577,17310
562,16860
542,16260
539,16170
555,16650
571,17130
576,17280
573,17190
578,17340
572,17160
553,16590
554,16620
560,16800
567,17010
578,17340
574,17220
572,17160
592,17760
587,17610
592,17760
574,17220
575,17250
558,16740
563,16890
553,16590
570,17100
583,17490
577,17310
560,16800
542,16260
529,15870
523,15690
521,15630
520,15600
519,15570
524,15720
530,15900
550,16500
558,16740
576,17280
592,17760
577,17310
588,17640
605,18150
601,18030
581,17430
571,17130
591,17730
584,17520
565,16950
549,16470
552,16560
563,16890
561,16830
544,16320
556,16680
562,16860
578,17340
580,17400
577,17310
597,17910
607,18210
624,18720
627,18810
607,18210
627,18810
629,18870
645,19350
638,19140
630,18900
620,18600
600,18000
602,18060
588,17640
585,17550
567,17010
560,16800
571,17130
578,17340
562,16860
553,16590
539,16170
550,16500
541,16230
558,16740
557,16710
548,16440
543,16290
546,16380
566,16980
559,16770
552,16560
548,16440
547,16410
566,16980
572,17160
580,17400
576,17280
586,17580
589,17670
590,17700
583,17490
581,17430
570,17100
576,17280
583,17490
585,17550
583,17490
599,17970
606,18180
593,17790
573,17570
555,17372
543,17240
556,17383
558,17405
553,17350
545,17262
537,17174
556,17383
536,17163
523,17020
541,17218
549,17306
561,17438
579,17636
580,17647
584,17691
574,17581
556,17383
554,17361
567,17504
562,17449
542,17229
530,17097
529,17086
524,17031
523,17020
530,17097
519,16976
539,17196
536,17163
542,17229
548,17295
528,17075
548,17295
547,17284
561,17438
580,17647
600,17867
605,17922
585,17702
577,17614
566,17493
560,17427
542,17229
533,17130
551,17328
569,17526
581,17658
565,17482
569,17526
589,17746
595,17812
613,18010
633,18230
615,18032
618,18065
638,18285
656,18483
665,18582
655,18472
664,18571
648,18395
665,18582
660,18527
674,18681
673,18670
656,18483
659,18516
673,18670
687,18824
697,18934
704,19011
711,19088
714,19121
713,19110
696,18923
699,18956
682,18769
688,18835
705,19022
707,19044
702,18989
707,19044
690,18857
673,18670
682,18769
701,18978
720,19187
740,19407
746,19473
737,19374
727,19264
722,19209
704,19011
696,18923
690,18857
709,19066
728,19275
719,19176
730,19297
740,19407
729,19286
740,19407
722,19209
702,18989
693,18890
687,18824
691,18868
702,18989
696,18923
692,18879
694,18901
696,18923
714,19121
722,19209
710,19077
723,19220
708,19055
718,19165
729,19286
733,19330
731,19308
730,19297
724,19231
726,19253
714,19121
697,18934
702,18989
690,18857
686,18813
705,19022
689,18846
670,18637
688,18835
701,18978
698,18945
711,19088
712,19099
722,19209
727,19264
712,19099
700,18967
689,18846
679,18736
675,18692
688,18835
672,18659
684,18791
703,19000
689,18846
685,18802
703,19000
720,19187
740,19407
756,19583
739,19396
725,19242
739,19396
755,19572
741,19418
725,19242
732,19319
721,19198
716,19143
698,18945
718,19165
702,18989
686,18813
706,19033
692,18879
711,19088
729,19286
728,19275
709,19066
714,19121
715,19132
726,19253
715,19132
730,19297
739,19396
742,19429
757,19594
765,19682
781,19858
799,20056
805,20122
806,20133
823,20320
831,20408
814,20221
803,20100
794,20001
813,20210
824,20331
804,20111
813,20210
811,20188
809,20166
812,20199
820,20287
804,20111
816,20243
819,20276
804,20111
787,19924
791,19968
796,20023
790,19957
772,19759
757,19594
738,19385
730,19297
739,19396
730,19297
711,19088
721,19198
727,19264
721,19198
739,19396
745,19462
763,19660
781,19858
791,19968
788,19935
792,19979
783,19880
790,19957
786,19913
767,19704
758,19605
759,19616
746,19473
766,19693
750,19517
743,19440
751,19528
745,19462
747,19484
740,19407
723,19220
728,19275
716,19143
701,18978
712,19099
697,18934
688,18835
693,18890
684,18791
664,18571
679,18736
670,18637
688,18835
668,18615
688,18835
682,18769
699,18956
686,18813
692,18879
703,19000
695,18912
713,19110
706,19033
691,18868
678,18725
667,18604
674,18681
693,18890
711,19088
709,19066
698,18945
700,18967
712,19099
699,18956
711,19088
699,18956
687,18824
706,19033
719,19176
714,19121
700,18967
694,18901
677,18714
689,18846
695,18912
705,19022
702,18989
720,19187
729,19286
728,19275
714,19121
730,19297
731,19308
726,19253
717,19154
714,19121
705,19022
711,19088
700,18967
691,18868
