<HEAD><KIND ID="1" NAME="OFFICE FILE"/></HEAD>
<!--7-->                           <LINE><NO>27611</NO><OFFICE>FINANCE</OFFICE><FEE>33432</FEE></LINE>
<LINE><NO>25455</NO><OFFICE>MEDICAL</OFFICE><FEE>99740</FEE></LINE>
<LINE><NO>68915</NO><OFFICE>MEDICAL</OFFICE><FEE>85405</FEE></LINE>
<LINE><NO>59756</NO><OFFICE>FILING</OFFICE><FEE>12302</FEE></LINE>
<LINE><NO>73944</NO><OFFICE>FINANCE</OFFICE><FEE>51093</FEE></LINE>
<LINE><NO>66723</NO><OFFICE>FINANCE</OFFICE><FEE>91204</FEE></LINE>
<LINE><NO>68377</NO><OFFICE>LEGAL</OFFICE><FEE>94573</FEE></LINE>
<LINE><NO>39984</NO><OFFICE>FINANCE</OFFICE><FEE>41606</FEE></LINE>
<LINE><NO>14009</NO><OFFICE>FINANCE</OFFICE><FEE>3335</FEE></LINE>
<LINE><NO>95137</NO><OFFICE>FINANCE</OFFICE><FEE>49965</FEE></LINE>
<LINE><NO>99978</NO><OFFICE>FILING</OFFICE><FEE>55327</FEE></LINE>
<LINE><NO>13806</NO><OFFICE>FILING</OFFICE><FEE>57394</FEE></LINE>
<LINE><NO>74987</NO><OFFICE>FILING</OFFICE><FEE>45311</FEE></LINE>
<LINE><NO>40260</NO><OFFICE>FILING</OFFICE><FEE>99738</FEE></LINE>
<LINE><NO>70241</NO><OFFICE>LEGAL</OFFICE><FEE>2816</FEE></LINE>
<LINE><NO>64549</NO><OFFICE>FINANCE</OFFICE><FEE>24367</FEE></LINE>
<LINE><NO>92490</NO><OFFICE>LEGAL</OFFICE><FEE>15845</FEE></LINE>
<LINE><NO>53607</NO><OFFICE>MEDICAL</OFFICE><FEE>66547</FEE></LINE>
<LINE><NO>97858</NO><OFFICE>FILING</OFFICE><FEE>39763</FEE></LINE>
<LINE><NO>47245</NO><OFFICE>MEDICAL</OFFICE><FEE>66228</FEE></LINE>
<LINE><NO>61557</NO><OFFICE>FINANCE</OFFICE><FEE>62944</FEE></LINE>
<LINE><NO>41816</NO><OFFICE>MEDICAL</OFFICE><FEE>54304</FEE></LINE>
<LINE><NO>97129</NO><OFFICE>FILING</OFFICE><FEE>48119</FEE></LINE>
<LINE><NO>81932</NO><OFFICE>LEGAL</OFFICE><FEE>11333</FEE></LINE>
<LINE><NO>67535</NO><OFFICE>FINANCE</OFFICE><FEE>21456</FEE></LINE>
<LINE><NO>78280</NO><OFFICE>MEDICAL</OFFICE><FEE>48565</FEE></LINE>
<LINE><NO>74185</NO><OFFICE>FINANCE</OFFICE><FEE>61514</FEE></LINE>
<LINE><NO>15699</NO><OFFICE>LEGAL</OFFICE><FEE>92193</FEE></LINE>
<LINE><NO>90584</NO><OFFICE>MEDICAL</OFFICE><FEE>84824</FEE></LINE>
<LINE><NO>32328</NO><OFFICE>FILING</OFFICE><FEE>65829</FEE></LINE>
<LINE><NO>39745</NO><OFFICE>FINANCE</OFFICE><FEE>26151</FEE></LINE>
<LINE><NO>80728</NO><OFFICE>FILING</OFFICE><FEE>53012</FEE></LINE>
<LINE><NO>77341</NO><OFFICE>LEGAL</OFFICE><FEE>75732</FEE></LINE>
<LINE><NO>56304</NO><OFFICE>MEDICAL</OFFICE><FEE>35294</FEE></LINE>
<LINE><NO>96404</NO><OFFICE>FINANCE</OFFICE><FEE>50290</FEE></LINE>
<LINE><NO>77174</NO><OFFICE>FILING</OFFICE><FEE>67984</FEE></LINE>
<LINE><NO>83578</NO><OFFICE>FILING</OFFICE><FEE>55848</FEE></LINE>
<LINE><NO>17356</NO><OFFICE>MEDICAL</OFFICE><FEE>47806</FEE></LINE>
<LINE><NO>84710</NO><OFFICE>FILING</OFFICE><FEE>66154</FEE></LINE>
<LINE><NO>64185</NO><OFFICE>MEDICAL</OFFICE><FEE>46765</FEE></LINE>
<LINE><NO>64319</NO><OFFICE>LEGAL</OFFICE><FEE>207</FEE></LINE>
<LINE><NO>80579</NO><OFFICE>LEGAL</OFFICE><FEE>60050</FEE></LINE>
<LINE><NO>88624</NO><OFFICE>FINANCE</OFFICE><FEE>30094</FEE></LINE>
<LINE><NO>93279</NO><OFFICE>FILING</OFFICE><FEE>72188</FEE></LINE>
<LINE><NO>86606</NO><OFFICE>FILING</OFFICE><FEE>12006</FEE></LINE>
<LINE><NO>82224</NO><OFFICE>LEGAL</OFFICE><FEE>4254</FEE></LINE>
<LINE><NO>98226</NO><OFFICE>FINANCE</OFFICE><FEE>10909</FEE></LINE>
<LINE><NO>12187</NO><OFFICE>MEDICAL</OFFICE><FEE>1908</FEE></LINE>
<LINE><NO>46857</NO><OFFICE>FILING</OFFICE><FEE>35211</FEE></LINE>
<LINE><NO>24350</NO><OFFICE>FILING</OFFICE><FEE>45144</FEE></LINE>
<LINE><NO>48048</NO><OFFICE>FINANCE</OFFICE><FEE>21950</FEE></LINE>
<LINE><NO>30922</NO><OFFICE>LEGAL</OFFICE><FEE>69124</FEE></LINE>
<LINE><NO>32039</NO><OFFICE>LEGAL</OFFICE><FEE>84961</FEE></LINE>
<LINE><NO>48599</NO><OFFICE>MEDICAL</OFFICE><FEE>92094</FEE></LINE>
<LINE><NO>52205</NO><OFFICE>MEDICAL</OFFICE><FEE>62098</FEE></LINE>
<LINE><NO>24967</NO><OFFICE>FINANCE</OFFICE><FEE>40895</FEE></LINE>
<LINE><NO>60666</NO><OFFICE>LEGAL</OFFICE><FEE>55170</FEE></LINE>
<LINE><NO>34646</NO><OFFICE>LEGAL</OFFICE><FEE>14255</FEE></LINE>
<LINE><NO>43221</NO><OFFICE>FILING</OFFICE><FEE>79383</FEE></LINE>
<LINE><NO>66577</NO><OFFICE>FINANCE</OFFICE><FEE>29540</FEE></LINE>
<LINE><NO>12341</NO><OFFICE>MEDICAL</OFFICE><FEE>19197</FEE></LINE>
<LINE><NO>14630</NO><OFFICE>FILING</OFFICE><FEE>58414</FEE></LINE>
<LINE><NO>76362</NO><OFFICE>MEDICAL</OFFICE><FEE>71395</FEE></LINE>
<LINE><NO>38914</NO><OFFICE>MEDICAL</OFFICE><FEE>29254</FEE></LINE>
<LINE><NO>78668</NO><OFFICE>FINANCE</OFFICE><FEE>51760</FEE></LINE>
<LINE><NO>98460</NO><OFFICE>LEGAL</OFFICE><FEE>86484</FEE></LINE>
<LINE><NO>92699</NO><OFFICE>MEDICAL</OFFICE><FEE>7705</FEE></LINE>
<LINE><NO>49138</NO><OFFICE>FILING</OFFICE><FEE>27804</FEE></LINE>
<LINE><NO>16218</NO><OFFICE>LEGAL</OFFICE><FEE>9270</FEE></LINE>
<LINE><NO>20019</NO><OFFICE>LEGAL</OFFICE><FEE>39043</FEE></LINE>
<LINE><NO>30736</NO><OFFICE>MEDICAL</OFFICE><FEE>74047</FEE></LINE>
<LINE><NO>43077</NO><OFFICE>FILING</OFFICE><FEE>1111</FEE></LINE>
<LINE><NO>83494</NO><OFFICE>FINANCE</OFFICE><FEE>77409</FEE></LINE>
<LINE><NO>38520</NO><OFFICE>MEDICAL</OFFICE><FEE>22481</FEE></LINE>
<LINE><NO>91652</NO><OFFICE>FINANCE</OFFICE><FEE>49541</FEE></LINE>
<LINE><NO>36267</NO><OFFICE>LEGAL</OFFICE><FEE>12979</FEE></LINE>
<LINE><NO>36969</NO><OFFICE>MEDICAL</OFFICE><FEE>77517</FEE></LINE>
<LINE><NO>35443</NO><OFFICE>MEDICAL</OFFICE><FEE>13687</FEE></LINE>
<LINE><NO>97288</NO><OFFICE>MEDICAL</OFFICE><FEE>38806</FEE></LINE>
<LINE><NO>76074</NO><OFFICE>MEDICAL</OFFICE><FEE>2254</FEE></LINE>
<LINE><NO>52643</NO><OFFICE>MEDICAL</OFFICE><FEE>36877</FEE></LINE>
<LINE><NO>12371</NO><OFFICE>FILING</OFFICE><FEE>26326</FEE></LINE>
<LINE><NO>52957</NO><OFFICE>FILING</OFFICE><FEE>44445</FEE></LINE>
<LINE><NO>66261</NO><OFFICE>FILING</OFFICE><FEE>34935</FEE></LINE>
<LINE><NO>98402</NO><OFFICE>FINANCE</OFFICE><FEE>49706</FEE></LINE>
<LINE><NO>81778</NO><OFFICE>LEGAL</OFFICE><FEE>90060</FEE></LINE>
<LINE><NO>80035</NO><OFFICE>MEDICAL</OFFICE><FEE>69798</FEE></LINE>
<LINE><NO>40754</NO><OFFICE>FINANCE</OFFICE><FEE>95088</FEE></LINE>
<LINE><NO>15295</NO><OFFICE>FINANCE</OFFICE><FEE>17434</FEE></LINE>
<LINE><NO>32242</NO><OFFICE>FILING</OFFICE><FEE>70544</FEE></LINE>
<LINE><NO>37914</NO><OFFICE>LEGAL</OFFICE><FEE>99498</FEE></LINE>
<LINE><NO>53546</NO><OFFICE>LEGAL</OFFICE><FEE>48248</FEE></LINE>
<LINE><NO>54413</NO><OFFICE>LEGAL</OFFICE><FEE>14930</FEE></LINE>
<LINE><NO>48170</NO><OFFICE>FILING</OFFICE><FEE>79165</FEE></LINE>
<LINE><NO>74067</NO><OFFICE>FILING</OFFICE><FEE>76016</FEE></LINE>
<LINE><NO>82243</NO><OFFICE>FINANCE</OFFICE><FEE>42038</FEE></LINE>
<LINE><NO>15129</NO><OFFICE>MEDICAL</OFFICE><FEE>9593</FEE></LINE>
<LINE><NO>59837</NO><OFFICE>FILING</OFFICE><FEE>16386</FEE></LINE>
<LINE><NO>54682</NO><OFFICE>FINANCE</OFFICE><FEE>80633</FEE></LINE>
<LINE><NO>86992</NO><OFFICE>MEDICAL</OFFICE><FEE>10046</FEE></LINE>
<LINE><NO>84813</NO><OFFICE>FILING</OFFICE><FEE>74182</FEE></LINE>
<LINE><NO>20714</NO><OFFICE>LEGAL</OFFICE><FEE>47827</FEE></LINE>
<LINE><NO>48738</NO><OFFICE>FINANCE</OFFICE><FEE>60000</FEE></LINE>
<LINE><NO>46330</NO><OFFICE>FINANCE</OFFICE><FEE>5996</FEE></LINE>
<LINE><NO>48762</NO><OFFICE>FINANCE</OFFICE><FEE>80435</FEE></LINE>
<LINE><NO>97872</NO><OFFICE>FINANCE</OFFICE><FEE>12017</FEE></LINE>
<LINE><NO>64202</NO><OFFICE>FINANCE</OFFICE><FEE>5245</FEE></LINE>
<LINE><NO>34631</NO><OFFICE>FILING</OFFICE><FEE>76912</FEE></LINE>
<LINE><NO>65183</NO><OFFICE>FILING</OFFICE><FEE>15146</FEE></LINE>
<LINE><NO>69101</NO><OFFICE>FILING</OFFICE><FEE>89245</FEE></LINE>
<!--7-->                           <LOOK ID="0" FACE="KAI" LEADING="9"/>
<LOOK ID="37" FACE="KAI" LEADING="10"/>
<LOOK ID="74" FACE="KAI" LEADING="13"/>
<LOOK ID="111" FACE="KAI" LEADING="18"/>
<LOOK ID="148" FACE="KAI" LEADING="25"/>
<LOOK ID="185" FACE="KAI" LEADING="17"/>
<LOOK ID="222" FACE="KAI" LEADING="11"/>
<LOOK ID="259" FACE="KAI" LEADING="24"/>
<LOOK ID="296" FACE="KAI" LEADING="22"/>
<LOOK ID="333" FACE="KAI" LEADING="22"/>
<LOOK ID="370" FACE="KAI" LEADING="24"/>
<LOOK ID="407" FACE="KAI" LEADING="11"/>
<LOOK ID="444" FACE="KAI" LEADING="17"/>
<LOOK ID="481" FACE="KAI" LEADING="25"/>
<LOOK ID="518" FACE="KAI" LEADING="18"/>
<LOOK ID="555" FACE="KAI" LEADING="13"/>
<LOOK ID="592" FACE="KAI" LEADING="10"/>
<LOOK ID="629" FACE="KAI" LEADING="9"/>
<LOOK ID="666" FACE="KAI" LEADING="10"/>
<LOOK ID="703" FACE="KAI" LEADING="13"/>
<LOOK ID="740" FACE="KAI" LEADING="18"/>
<LOOK ID="777" FACE="KAI" LEADING="25"/>
<LOOK ID="814" FACE="KAI" LEADING="17"/>
<LOOK ID="851" FACE="KAI" LEADING="11"/>
<LOOK ID="888" FACE="KAI" LEADING="24"/>
<LOOK ID="925" FACE="KAI" LEADING="22"/>
<LOOK ID="962" FACE="KAI" LEADING="22"/>
<LOOK ID="999" FACE="KAI" LEADING="24"/>
<LOOK ID="36" FACE="KAI" LEADING="11"/>
<LOOK ID="73" FACE="KAI" LEADING="17"/>
<LOOK ID="110" FACE="KAI" LEADING="25"/>
<LOOK ID="147" FACE="KAI" LEADING="18"/>
<LOOK ID="184" FACE="KAI" LEADING="13"/>
<LOOK ID="221" FACE="KAI" LEADING="10"/>
<LOOK ID="258" FACE="KAI" LEADING="9"/>
<LOOK ID="295" FACE="KAI" LEADING="10"/>
<LOOK ID="332" FACE="KAI" LEADING="13"/>
<LOOK ID="369" FACE="KAI" LEADING="18"/>
<LOOK ID="406" FACE="KAI" LEADING="25"/>
<LOOK ID="443" FACE="KAI" LEADING="17"/>
<!--805978657--><!--1182288203--><!--1712811036--><!--1903318106--><!--1968383788--><!--374691448--><!--892624938--><!--1862552380--><!--397-->                        