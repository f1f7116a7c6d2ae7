# Made-up wind tunnel results for a model glider. Cruise speed and the stall angle are essential.
axis speed 8 10 12 14! 16 18 20 22
axis alpha -6 -4 -2 0 2 4 6 8 10 12 14! 16 18
axis flap 0 5 10 15 20

table lift over speed flap alpha within 0.020
  # speed 8
  -0.300 -0.121  0.056  0.235  0.413  0.591  0.770  0.946  1.125  1.266  1.336  1.335  1.262
  -0.196 -0.018  0.162  0.338  0.514  0.694  0.871  1.049  1.229  1.370  1.438  1.439  1.364
  -0.095  0.083  0.262  0.441  0.618  0.797  0.977  1.152  1.330  1.473  1.545  1.541  1.469
   0.008  0.186  0.366  0.543  0.721  0.900  1.079  1.256  1.434  1.578  1.647  1.645  1.572
   0.112  0.291  0.469  0.647  0.824  1.003  1.181  1.359  1.536  1.681  1.749  1.749  1.674
  # speed 10
  -0.304 -0.123  0.057  0.238  0.417  0.599  0.780  0.960  1.141  1.286  1.357  1.359  1.284
  -0.200 -0.022  0.162  0.342  0.524  0.703  0.881  1.065  1.243  1.388  1.461  1.463  1.390
  -0.095  0.084  0.268  0.446  0.627  0.808  0.988  1.169  1.348  1.493  1.566  1.568  1.495
   0.010  0.190  0.371  0.551  0.731  0.911  1.094  1.273  1.454  1.601  1.671  1.672  1.600
   0.113  0.296  0.475  0.656  0.837  1.018  1.197  1.378  1.560  1.703  1.774  1.776  1.704
  # speed 12
  -0.307 -0.124  0.058  0.242  0.422  0.604  0.787  0.967  1.151  1.296  1.371  1.371  1.303
  -0.203 -0.020  0.163  0.345  0.529  0.711  0.890  1.073  1.257  1.402  1.474  1.478  1.407
  -0.097  0.085  0.268  0.453  0.633  0.814  0.999  1.178  1.361  1.507  1.581  1.583  1.515
   0.009  0.192  0.374  0.555  0.737  0.920  1.100  1.284  1.466  1.612  1.686  1.689  1.618
   0.116  0.295  0.480  0.660  0.844  1.025  1.207  1.389  1.573  1.717  1.791  1.794  1.724
  # speed 14
  -0.309 -0.126  0.057  0.242  0.423  0.608  0.791  0.974  1.156  1.306  1.380  1.383  1.314
  -0.203 -0.020  0.164  0.346  0.530  0.715  0.897  1.080  1.264  1.411  1.487  1.488  1.418
  -0.096  0.087  0.270  0.454  0.636  0.819  1.005  1.184  1.370  1.518  1.593  1.595  1.527
   0.009  0.193  0.374  0.559  0.742  0.926  1.108  1.293  1.474  1.623  1.697  1.701  1.632
   0.118  0.298  0.483  0.667  0.848  1.031  1.214  1.397  1.583  1.726  1.804  1.806  1.740
  # speed 16
  -0.310 -0.127  0.058  0.242  0.426  0.609  0.794  0.978  1.163  1.311  1.387  1.390  1.324
  -0.204 -0.020  0.164  0.348  0.533  0.715  0.902  1.086  1.270  1.417  1.494  1.497  1.429
  -0.095  0.087  0.272  0.454  0.640  0.823  1.006  1.191  1.374  1.523  1.600  1.601  1.537
   0.011  0.193  0.376  0.560  0.745  0.929  1.116  1.297  1.483  1.631  1.705  1.710  1.643
   0.116  0.302  0.487  0.668  0.852  1.037  1.221  1.404  1.589  1.737  1.813  1.818  1.749
  # speed 18
  -0.312 -0.128  0.060  0.243  0.427  0.615  0.798  0.984  1.166  1.315  1.392  1.397  1.330
  -0.204 -0.017  0.167  0.349  0.535  0.720  0.903  1.091  1.275  1.424  1.499  1.503  1.437
  -0.097  0.087  0.272  0.457  0.642  0.826  1.012  1.199  1.382  1.529  1.608  1.610  1.542
   0.008  0.192  0.380  0.563  0.747  0.933  1.118  1.302  1.487  1.636  1.714  1.717  1.651
   0.117  0.302  0.486  0.670  0.857  1.041  1.224  1.409  1.595  1.745  1.820  1.827  1.758
  # speed 20
  -0.312 -0.126  0.060  0.242  0.429  0.616  0.798  0.985  1.171  1.321  1.398  1.402  1.337
  -0.206 -0.021  0.167  0.352  0.535  0.723  0.908  1.093  1.277  1.425  1.502  1.509  1.442
  -0.098  0.087  0.274  0.457  0.643  0.831  1.013  1.199  1.386  1.532  1.613  1.615  1.549
   0.008  0.194  0.380  0.566  0.751  0.937  1.122  1.305  1.492  1.640  1.718  1.724  1.657
   0.117  0.300  0.487  0.672  0.860  1.043  1.228  1.414  1.600  1.747  1.825  1.831  1.764
  # speed 22
  -0.313 -0.128  0.059  0.243  0.432  0.616  0.800  0.987  1.174  1.322  1.400  1.403  1.341
  -0.205 -0.022  0.166  0.353  0.538  0.722  0.908  1.095  1.282  1.430  1.508  1.513  1.447
  -0.099  0.087  0.272  0.459  0.646  0.831  1.018  1.203  1.388  1.537  1.617  1.622  1.556
   0.012  0.197  0.381  0.567  0.753  0.940  1.123  1.308  1.495  1.645  1.722  1.729  1.663
   0.117  0.303  0.491  0.676  0.862  1.045  1.233  1.416  1.601  1.754  1.831  1.836  1.771

table drag over speed flap alpha within 0.0040
  # speed 8
  0.0359 0.0302 0.0274 0.0274 0.0302 0.0358 0.0440 0.0556 0.0693 0.0861 0.1058 0.1281 0.1534
  0.0370 0.0313 0.0283 0.0284 0.0311 0.0369 0.0451 0.0563 0.0702 0.0872 0.1068 0.1292 0.1544
  0.0396 0.0341 0.0312 0.0315 0.0342 0.0396 0.0482 0.0594 0.0734 0.0902 0.1097 0.1321 0.1573
  0.0447 0.0390 0.0365 0.0364 0.0391 0.0446 0.0534 0.0644 0.0784 0.0952 0.1149 0.1371 0.1621
  0.0517 0.0462 0.0433 0.0435 0.0461 0.0518 0.0601 0.0714 0.0853 0.1022 0.1218 0.1442 0.1694
  # speed 10
  0.0326 0.0271 0.0244 0.0243 0.0273 0.0328 0.0411 0.0525 0.0663 0.0832 0.1029 0.1250 0.1503
  0.0337 0.0281 0.0252 0.0254 0.0282 0.0338 0.0422 0.0534 0.0673 0.0842 0.1037 0.1261 0.1513
  0.0369 0.0309 0.0283 0.0284 0.0311 0.0367 0.0453 0.0563 0.0703 0.0872 0.1067 0.1291 0.1544
  0.0418 0.0361 0.0334 0.0333 0.0361 0.0416 0.0503 0.0614 0.0754 0.0921 0.1119 0.1341 0.1593
  0.0487 0.0431 0.0404 0.0402 0.0432 0.0488 0.0573 0.0683 0.0825 0.0994 0.1187 0.1411 0.1665
  # speed 12
  0.0309 0.0252 0.0225 0.0222 0.0252 0.0308 0.0392 0.0504 0.0644 0.0811 0.1009 0.1229 0.1484
  0.0317 0.0263 0.0232 0.0234 0.0261 0.0318 0.0402 0.0512 0.0653 0.0823 0.1018 0.1241 0.1492
  0.0346 0.0291 0.0263 0.0263 0.0291 0.0348 0.0433 0.0545 0.0683 0.0852 0.1047 0.1273 0.1525
  0.0398 0.0344 0.0315 0.0314 0.0343 0.0396 0.0481 0.0593 0.0734 0.0902 0.1096 0.1321 0.1573
  0.0467 0.0411 0.0382 0.0384 0.0410 0.0467 0.0551 0.0663 0.0805 0.0971 0.1167 0.1389 0.1643
  # speed 14
  0.0293 0.0237 0.0210 0.0209 0.0238 0.0294 0.0378 0.0489 0.0630 0.0797 0.0992 0.1218 0.1468
  0.0302 0.0249 0.0219 0.0220 0.0247 0.0303 0.0389 0.0499 0.0641 0.0807 0.1003 0.1227 0.1479
  0.0336 0.0277 0.0250 0.0248 0.0278 0.0333 0.0418 0.0529 0.0669 0.0837 0.1033 0.1258 0.1509
  0.0383 0.0326 0.0300 0.0299 0.0326 0.0384 0.0468 0.0579 0.0719 0.0886 0.1081 0.1307 0.1558
  0.0454 0.0397 0.0369 0.0369 0.0398 0.0454 0.0537 0.0650 0.0790 0.0957 0.1152 0.1378 0.1629
  # speed 16
  0.0281 0.0225 0.0197 0.0200 0.0228 0.0284 0.0369 0.0477 0.0619 0.0785 0.0981 0.1207 0.1459
  0.0292 0.0235 0.0207 0.0208 0.0237 0.0294 0.0377 0.0487 0.0627 0.0797 0.0993 0.1214 0.1469
  0.0322 0.0267 0.0237 0.0239 0.0268 0.0324 0.0408 0.0519 0.0659 0.0825 0.1022 0.1246 0.1499
  0.0373 0.0316 0.0290 0.0287 0.0316 0.0374 0.0456 0.0569 0.0706 0.0878 0.1072 0.1296 0.1549
  0.0443 0.0385 0.0360 0.0358 0.0386 0.0442 0.0526 0.0638 0.0778 0.0946 0.1145 0.1367 0.1619
  # speed 18
  0.0274 0.0220 0.0191 0.0190 0.0218 0.0275 0.0356 0.0469 0.0610 0.0779 0.0974 0.1197 0.1451
  0.0284 0.0228 0.0200 0.0200 0.0228 0.0284 0.0369 0.0480 0.0620 0.0787 0.0985 0.1208 0.1459
  0.0315 0.0257 0.0229 0.0231 0.0258 0.0314 0.0398 0.0510 0.0651 0.0819 0.1013 0.1238 0.1488
  0.0364 0.0309 0.0280 0.0281 0.0308 0.0364 0.0449 0.0559 0.0702 0.0867 0.1064 0.1286 0.1540
  0.0433 0.0379 0.0348 0.0351 0.0379 0.0435 0.0519 0.0631 0.0769 0.0939 0.1133 0.1357 0.1610
  # speed 20
  0.0267 0.0211 0.0185 0.0184 0.0210 0.0267 0.0351 0.0466 0.0604 0.0771 0.0968 0.1189 0.1445
  0.0277 0.0221 0.0194 0.0193 0.0220 0.0278 0.0363 0.0473 0.0613 0.0781 0.0978 0.1201 0.1454
  0.0307 0.0251 0.0224 0.0222 0.0252 0.0309 0.0391 0.0503 0.0644 0.0811 0.1006 0.1232 0.1484
  0.0358 0.0302 0.0273 0.0273 0.0301 0.0360 0.0441 0.0554 0.0695 0.0861 0.1058 0.1282 0.1535
  0.0426 0.0372 0.0344 0.0344 0.0371 0.0428 0.0512 0.0623 0.0762 0.0933 0.1127 0.1350 0.1604
  # speed 22
  0.0261 0.0206 0.0179 0.0177 0.0205 0.0264 0.0345 0.0457 0.0598 0.0766 0.0962 0.1185 0.1439
  0.0271 0.0215 0.0189 0.0189 0.0216 0.0273 0.0356 0.0469 0.0607 0.0775 0.0973 0.1197 0.1448
  0.0301 0.0246 0.0219 0.0218 0.0246 0.0302 0.0386 0.0499 0.0638 0.0806 0.1002 0.1225 0.1478
  0.0352 0.0294 0.0268 0.0268 0.0296 0.0351 0.0435 0.0549 0.0687 0.0857 0.1052 0.1276 0.1525
  0.0423 0.0366 0.0336 0.0339 0.0366 0.0421 0.0507 0.0619 0.0759 0.0927 0.1123 0.1344 0.1598
