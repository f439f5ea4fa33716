<svg xmlns="http://www.w3.org/2000/svg" width="1200" height="706.0" viewBox="0 0 1200 706.0"
  role="img" font-family="Helvetica, Arial, sans-serif" font-size="14" fill="#1d2733">
<title>Work flow and finish dates</title>
<desc>40 tickets open on 2026-12-18.

Backlog   0
Doing     4
Review   31  piling up: +26 in 4 weeks
Testing   5
Done     96

In the last 12 weeks, 32 arrived and 70 were finished.

50%  by 2027-03-19  in 13 weeks
70%  by 2027-04-02  in 15 weeks
85%  by 2027-04-30  in 19 weeks
95%  by 2027-05-28  in 23 weeks
</desc>
<rect width="100%" height="100%" fill="#ffffff"/>
<text x="64.0" y="44" font-size="24" font-weight="700">Work flow and finish dates</text>
<text x="64.0" y="70" fill="#566170">40 tickets open on 18 Dec 2026. In the last 12 weeks, 32 arrived and 70 were finished.</text>
<text x="64.0" y="92" font-weight="600"></text>
<g font-size="12" fill="#566170"><path d="M64.0,610.0 H980.0" stroke="#e3e7ec"/>
<text x="56.0" y="614.0" text-anchor="end">0</text>
<path d="M64.0,548.2 H980.0" stroke="#e3e7ec"/>
<text x="56.0" y="552.2" text-anchor="end">20</text>
<path d="M64.0,486.5 H980.0" stroke="#e3e7ec"/>
<text x="56.0" y="490.5" text-anchor="end">40</text>
<path d="M64.0,424.7 H980.0" stroke="#e3e7ec"/>
<text x="56.0" y="428.7" text-anchor="end">60</text>
<path d="M64.0,362.9 H980.0" stroke="#e3e7ec"/>
<text x="56.0" y="366.9" text-anchor="end">80</text>
<path d="M64.0,301.2 H980.0" stroke="#e3e7ec"/>
<text x="56.0" y="305.2" text-anchor="end">100</text>
<path d="M64.0,239.4 H980.0" stroke="#e3e7ec"/>
<text x="56.0" y="243.4" text-anchor="end">120</text>
<path d="M115.4,610.0 v6" stroke="#8792a1"/>
<text x="115.4" y="632.0" text-anchor="middle">Sep 2026</text>
<path d="M211.8,610.0 v6" stroke="#8792a1"/>
<text x="211.8" y="632.0" text-anchor="middle">Oct 2026</text>
<path d="M311.5,610.0 v6" stroke="#8792a1"/>
<text x="311.5" y="632.0" text-anchor="middle">Nov 2026</text>
<path d="M407.9,610.0 v6" stroke="#8792a1"/>
<text x="407.9" y="632.0" text-anchor="middle">Dec 2026</text>
<path d="M507.5,610.0 v6" stroke="#8792a1"/>
<text x="507.5" y="632.0" text-anchor="middle">Jan 2027</text>
<path d="M607.2,610.0 v6" stroke="#8792a1"/>
<text x="607.2" y="632.0" text-anchor="middle">Feb 2027</text>
<path d="M697.2,610.0 v6" stroke="#8792a1"/>
<text x="697.2" y="632.0" text-anchor="middle">Mar 2027</text>
<path d="M796.8,610.0 v6" stroke="#8792a1"/>
<text x="796.8" y="632.0" text-anchor="middle">Apr 2027</text>
<path d="M893.2,610.0 v6" stroke="#8792a1"/>
<text x="893.2" y="632.0" text-anchor="middle">May 2027</text>
</g>
<path d="M64.0,610.0 H980.0" stroke="#8792a1"/>
<pattern id="hatch" width="7" height="7" patternUnits="userSpaceOnUse" patternTransform="rotate(45)">
<rect width="1.5" height="7" fill="#b3261e" opacity="0.7"/>
</pattern>
<polygon class="band" points="64.0,288.8 86.5,288.8 89.7,291.9 96.1,291.9 99.4,285.7 102.6,282.6 112.2,282.6 115.4,279.6 121.9,279.6 125.1,276.5 131.5,276.5 134.7,273.4 154.0,273.4 157.2,270.3 163.6,270.3 166.8,267.2 179.7,267.2 182.9,261.0 189.3,261.0 192.6,257.9 205.4,257.9 208.6,251.8 211.8,248.7 215.1,245.6 234.3,245.6 237.6,248.7 250.4,248.7 253.6,227.1 276.1,227.1 279.3,224.0 289.0,224.0 292.2,227.1 295.4,227.1 298.6,224.0 301.8,220.9 321.1,220.9 324.3,217.8 327.6,214.7 343.6,214.7 346.8,211.6 359.7,211.6 362.9,208.5 369.3,208.5 372.5,205.4 379.0,205.4 382.2,202.4 404.7,202.4 407.9,199.3 411.1,196.2 414.3,196.2 417.5,193.1 446.5,193.1 449.7,190.0 462.5,190.0 462.5,190.0 459.3,190.0 456.1,193.1 452.9,199.3 449.7,211.6 446.5,214.7 440.0,214.7 436.8,220.9 433.6,227.1 430.4,236.3 427.2,242.5 424.0,245.6 417.5,245.6 414.3,251.8 411.1,254.9 407.9,257.9 404.7,267.2 391.8,267.2 388.6,270.3 385.4,276.5 382.2,282.6 379.0,285.7 372.5,285.7 369.3,288.8 366.1,298.1 362.9,307.4 359.7,313.5 356.5,319.7 350.0,319.7 346.8,322.8 343.6,332.1 340.4,338.2 337.2,341.3 334.0,347.5 327.6,347.5 324.3,353.7 321.1,359.9 317.9,366.0 314.7,372.2 311.5,375.3 305.1,375.3 301.8,381.5 298.6,381.5 295.4,393.8 292.2,393.8 289.0,396.9 282.6,396.9 279.3,400.0 276.1,412.4 272.9,418.5 269.7,418.5 266.5,424.7 260.1,424.7 256.8,430.9 253.6,437.1 250.4,443.2 247.2,446.3 227.9,446.3 224.7,455.6 221.5,458.7 211.8,458.7 208.6,461.8 205.4,461.8 202.2,464.9 199.0,467.9 192.6,467.9 189.3,471.0 182.9,471.0 179.7,477.2 176.5,483.4 170.1,483.4 166.8,486.5 163.6,489.6 160.4,489.6 157.2,495.7 154.0,498.8 144.4,498.8 141.1,505.0 121.9,505.0 118.6,514.3 115.4,526.6 112.2,539.0 109.0,542.1 102.6,542.1 99.4,548.2 96.1,554.4 92.9,560.6 89.7,569.9 86.5,576.0 76.9,576.0 73.6,585.3 70.4,588.4 67.2,597.6 64.0,597.6" fill="#c9d3df"><title>Backlog</title></polygon>
<polygon class="band" points="64.0,597.6 67.2,597.6 70.4,588.4 73.6,585.3 76.9,576.0 86.5,576.0 89.7,569.9 92.9,560.6 96.1,554.4 99.4,548.2 102.6,542.1 109.0,542.1 112.2,539.0 115.4,526.6 118.6,514.3 121.9,505.0 141.1,505.0 144.4,498.8 154.0,498.8 157.2,495.7 160.4,489.6 163.6,489.6 166.8,486.5 170.1,483.4 176.5,483.4 179.7,477.2 182.9,471.0 189.3,471.0 192.6,467.9 199.0,467.9 202.2,464.9 205.4,461.8 208.6,461.8 211.8,458.7 221.5,458.7 224.7,455.6 227.9,446.3 247.2,446.3 250.4,443.2 253.6,437.1 256.8,430.9 260.1,424.7 266.5,424.7 269.7,418.5 272.9,418.5 276.1,412.4 279.3,400.0 282.6,396.9 289.0,396.9 292.2,393.8 295.4,393.8 298.6,381.5 301.8,381.5 305.1,375.3 311.5,375.3 314.7,372.2 317.9,366.0 321.1,359.9 324.3,353.7 327.6,347.5 334.0,347.5 337.2,341.3 340.4,338.2 343.6,332.1 346.8,322.8 350.0,319.7 356.5,319.7 359.7,313.5 362.9,307.4 366.1,298.1 369.3,288.8 372.5,285.7 379.0,285.7 382.2,282.6 385.4,276.5 388.6,270.3 391.8,267.2 404.7,267.2 407.9,257.9 411.1,254.9 414.3,251.8 417.5,245.6 424.0,245.6 427.2,242.5 430.4,236.3 433.6,227.1 436.8,220.9 440.0,214.7 446.5,214.7 449.7,211.6 452.9,199.3 456.1,193.1 459.3,190.0 462.5,190.0 462.5,202.4 459.3,205.4 456.1,214.7 452.9,227.1 449.7,236.3 446.5,239.4 440.0,239.4 436.8,245.6 433.6,248.7 430.4,254.9 427.2,261.0 424.0,270.3 417.5,270.3 414.3,276.5 411.1,279.6 407.9,282.6 404.7,285.7 401.5,291.9 388.6,291.9 385.4,295.0 382.2,304.3 379.0,313.5 372.5,313.5 369.3,310.4 366.1,322.8 362.9,325.9 359.7,329.0 356.5,341.3 350.0,341.3 346.8,347.5 343.6,347.5 340.4,362.9 337.2,369.1 327.6,369.1 324.3,372.2 321.1,381.5 317.9,390.7 314.7,396.9 305.1,396.9 301.8,400.0 298.6,403.1 295.4,412.4 292.2,418.5 289.0,421.6 282.6,421.6 279.3,424.7 276.1,437.1 272.9,440.1 260.1,440.1 256.8,455.6 253.6,461.8 250.4,467.9 247.2,474.1 244.0,480.3 237.6,480.3 234.3,477.2 231.1,477.2 227.9,474.1 224.7,480.3 215.1,480.3 211.8,483.4 208.6,486.5 205.4,486.5 202.2,489.6 189.3,489.6 186.1,492.6 182.9,498.8 179.7,498.8 176.5,508.1 170.1,508.1 166.8,511.2 163.6,514.3 160.4,514.3 157.2,520.4 147.6,520.4 144.4,523.5 141.1,529.7 121.9,529.7 118.6,535.9 115.4,545.1 112.2,554.4 109.0,557.5 102.6,557.5 99.4,569.9 96.1,572.9 92.9,576.0 89.7,588.4 86.5,597.6 80.1,597.6 76.9,600.7 73.6,603.8 70.4,610.0 64.0,610.0" fill="#7ea6d8"><title>Doing</title></polygon>
<polygon class="band" points="64.0,610.0 70.4,610.0 73.6,603.8 76.9,600.7 80.1,597.6 86.5,597.6 89.7,588.4 92.9,576.0 96.1,572.9 99.4,569.9 102.6,557.5 109.0,557.5 112.2,554.4 115.4,545.1 118.6,535.9 121.9,529.7 141.1,529.7 144.4,523.5 147.6,520.4 157.2,520.4 160.4,514.3 163.6,514.3 166.8,511.2 170.1,508.1 176.5,508.1 179.7,498.8 182.9,498.8 186.1,492.6 189.3,489.6 202.2,489.6 205.4,486.5 208.6,486.5 211.8,483.4 215.1,480.3 224.7,480.3 227.9,474.1 231.1,477.2 234.3,477.2 237.6,480.3 244.0,480.3 247.2,474.1 250.4,467.9 253.6,461.8 256.8,455.6 260.1,440.1 272.9,440.1 276.1,437.1 279.3,424.7 282.6,421.6 289.0,421.6 292.2,418.5 295.4,412.4 298.6,403.1 301.8,400.0 305.1,396.9 314.7,396.9 317.9,390.7 321.1,381.5 324.3,372.2 327.6,369.1 337.2,369.1 340.4,362.9 343.6,347.5 346.8,347.5 350.0,341.3 356.5,341.3 359.7,329.0 362.9,325.9 366.1,322.8 369.3,310.4 372.5,313.5 379.0,313.5 382.2,304.3 385.4,295.0 388.6,291.9 401.5,291.9 404.7,285.7 407.9,282.6 411.1,279.6 414.3,276.5 417.5,270.3 424.0,270.3 427.2,261.0 430.4,254.9 433.6,248.7 436.8,245.6 440.0,239.4 446.5,239.4 449.7,236.3 452.9,227.1 456.1,214.7 459.3,205.4 462.5,202.4 462.5,298.1 459.3,301.2 456.1,304.3 452.9,310.4 449.7,307.4 436.8,307.4 433.6,310.4 411.1,310.4 407.9,313.5 404.7,316.6 395.0,316.6 391.8,322.8 388.6,322.8 385.4,325.9 382.2,329.0 369.3,329.0 366.1,335.1 362.9,335.1 359.7,347.5 356.5,353.7 350.0,353.7 346.8,356.8 343.6,366.0 340.4,375.3 337.2,378.4 334.0,381.5 327.6,381.5 324.3,393.8 321.1,400.0 317.9,403.1 314.7,406.2 305.1,406.2 301.8,412.4 298.6,421.6 295.4,427.8 292.2,427.8 289.0,430.9 282.6,430.9 279.3,443.2 276.1,443.2 272.9,446.3 269.7,452.5 266.5,458.7 260.1,458.7 256.8,467.9 253.6,477.2 250.4,483.4 237.6,483.4 234.3,480.3 231.1,480.3 227.9,483.4 224.7,483.4 221.5,486.5 211.8,486.5 208.6,489.6 205.4,492.6 192.6,492.6 189.3,495.7 186.1,505.0 182.9,508.1 179.7,514.3 176.5,520.4 163.6,520.4 160.4,523.5 157.2,523.5 154.0,526.6 147.6,526.6 144.4,535.9 141.1,539.0 134.7,539.0 131.5,542.1 125.1,542.1 121.9,551.3 118.6,554.4 115.4,560.6 112.2,572.9 102.6,572.9 99.4,576.0 96.1,588.4 92.9,597.6 89.7,603.8 86.5,606.9 76.9,606.9 73.6,610.0 64.0,610.0" fill="#f2cd7e"><title>Review</title></polygon>
<polygon class="band" points="64.0,610.0 73.6,610.0 76.9,606.9 86.5,606.9 89.7,603.8 92.9,597.6 96.1,588.4 99.4,576.0 102.6,572.9 112.2,572.9 115.4,560.6 118.6,554.4 121.9,551.3 125.1,542.1 131.5,542.1 134.7,539.0 141.1,539.0 144.4,535.9 147.6,526.6 154.0,526.6 157.2,523.5 160.4,523.5 163.6,520.4 176.5,520.4 179.7,514.3 182.9,508.1 186.1,505.0 189.3,495.7 192.6,492.6 205.4,492.6 208.6,489.6 211.8,486.5 221.5,486.5 224.7,483.4 227.9,483.4 231.1,480.3 234.3,480.3 237.6,483.4 250.4,483.4 253.6,477.2 256.8,467.9 260.1,458.7 266.5,458.7 269.7,452.5 272.9,446.3 276.1,443.2 279.3,443.2 282.6,430.9 289.0,430.9 292.2,427.8 295.4,427.8 298.6,421.6 301.8,412.4 305.1,406.2 314.7,406.2 317.9,403.1 321.1,400.0 324.3,393.8 327.6,381.5 334.0,381.5 337.2,378.4 340.4,375.3 343.6,366.0 346.8,356.8 350.0,353.7 356.5,353.7 359.7,347.5 362.9,335.1 366.1,335.1 369.3,329.0 382.2,329.0 385.4,325.9 388.6,322.8 391.8,322.8 395.0,316.6 404.7,316.6 407.9,313.5 411.1,310.4 433.6,310.4 436.8,307.4 449.7,307.4 452.9,310.4 456.1,304.3 459.3,301.2 462.5,298.1 462.5,313.5 452.9,313.5 449.7,310.4 433.6,310.4 430.4,313.5 427.2,313.5 424.0,316.6 417.5,316.6 414.3,313.5 411.1,316.6 407.9,319.7 404.7,322.8 401.5,325.9 391.8,325.9 388.6,329.0 385.4,332.1 382.2,332.1 379.0,335.1 372.5,335.1 369.3,338.2 366.1,338.2 362.9,353.7 359.7,362.9 356.5,372.2 350.0,372.2 346.8,387.6 343.6,390.7 340.4,400.0 337.2,406.2 327.6,406.2 324.3,412.4 321.1,415.4 317.9,421.6 305.1,421.6 301.8,427.8 298.6,430.9 295.4,437.1 292.2,446.3 289.0,455.6 282.6,455.6 279.3,458.7 276.1,464.9 272.9,474.1 269.7,474.1 266.5,477.2 260.1,477.2 256.8,480.3 253.6,489.6 250.4,492.6 237.6,492.6 234.3,495.7 231.1,505.0 227.9,501.9 224.7,498.8 221.5,505.0 208.6,505.0 205.4,508.1 192.6,508.1 189.3,517.4 186.1,523.5 182.9,526.6 179.7,526.6 176.5,529.7 166.8,529.7 163.6,535.9 160.4,535.9 157.2,542.1 154.0,548.2 147.6,548.2 144.4,557.5 141.1,560.6 134.7,560.6 131.5,563.7 125.1,563.7 121.9,566.8 118.6,576.0 115.4,582.2 112.2,585.3 109.0,591.5 102.6,591.5 99.4,600.7 96.1,606.9 89.7,606.9 86.5,610.0 64.0,610.0" fill="#b3a0d6"><title>Testing</title></polygon>
<polygon class="band" points="64.0,610.0 86.5,610.0 89.7,606.9 96.1,606.9 99.4,600.7 102.6,591.5 109.0,591.5 112.2,585.3 115.4,582.2 118.6,576.0 121.9,566.8 125.1,563.7 131.5,563.7 134.7,560.6 141.1,560.6 144.4,557.5 147.6,548.2 154.0,548.2 157.2,542.1 160.4,535.9 163.6,535.9 166.8,529.7 176.5,529.7 179.7,526.6 182.9,526.6 186.1,523.5 189.3,517.4 192.6,508.1 205.4,508.1 208.6,505.0 221.5,505.0 224.7,498.8 227.9,501.9 231.1,505.0 234.3,495.7 237.6,492.6 250.4,492.6 253.6,489.6 256.8,480.3 260.1,477.2 266.5,477.2 269.7,474.1 272.9,474.1 276.1,464.9 279.3,458.7 282.6,455.6 289.0,455.6 292.2,446.3 295.4,437.1 298.6,430.9 301.8,427.8 305.1,421.6 317.9,421.6 321.1,415.4 324.3,412.4 327.6,406.2 337.2,406.2 340.4,400.0 343.6,390.7 346.8,387.6 350.0,372.2 356.5,372.2 359.7,362.9 362.9,353.7 366.1,338.2 369.3,338.2 372.5,335.1 379.0,335.1 382.2,332.1 385.4,332.1 388.6,329.0 391.8,325.9 401.5,325.9 404.7,322.8 407.9,319.7 411.1,316.6 414.3,313.5 417.5,316.6 424.0,316.6 427.2,313.5 430.4,313.5 433.6,310.4 449.7,310.4 452.9,313.5 462.5,313.5 462.5,610.0 64.0,610.0" fill="#6fb59b"><title>Done</title></polygon>
<polygon class="pileup" points="372.5,313.5 379.0,313.5 382.2,304.3 385.4,295.0 388.6,291.9 401.5,291.9 404.7,285.7 407.9,282.6 411.1,279.6 414.3,276.5 417.5,270.3 424.0,270.3 427.2,261.0 430.4,254.9 433.6,248.7 436.8,245.6 440.0,239.4 446.5,239.4 449.7,236.3 452.9,227.1 456.1,214.7 459.3,205.4 462.5,202.4 462.5,298.1 459.3,301.2 456.1,304.3 452.9,310.4 449.7,307.4 436.8,307.4 433.6,310.4 411.1,310.4 407.9,313.5 404.7,316.6 395.0,316.6 391.8,322.8 388.6,322.8 385.4,325.9 382.2,329.0 372.5,329.0" fill="url(#hatch)" stroke="#b3261e" stroke-linejoin="round"/>

<clipPath id="plot"><rect width="982.0" height="610.0"/></clipPath>
<g clip-path="url(#plot)"><polygon class="shade" points="462.5,313.5 485.0,282.6 507.5,257.9 530.0,245.6 552.5,230.1 575.0,214.7 597.5,199.3 620.0,190.0 642.5,190.0 665.0,190.0 687.5,190.0 710.0,190.0 732.5,190.0 755.0,190.0 777.5,190.0 800.0,190.0 822.5,190.0 845.0,190.0 867.5,190.0 890.0,190.0 912.5,190.0 935.0,190.0 957.5,190.0 980.0,190.0 980.0,190.0 957.5,199.3 935.0,208.5 912.5,217.8 890.0,224.0 867.5,230.1 845.0,236.3 822.5,245.6 800.0,251.8 777.5,257.9 755.0,264.1 732.5,270.3 710.0,279.6 687.5,282.6 665.0,291.9 642.5,298.1 620.0,301.2 597.5,307.4 575.0,313.5 552.5,319.7 530.0,322.8 507.5,325.9 485.0,322.8 462.5,313.5" fill="#2e8b6b" opacity="0.18"/>
<polygon class="shade" points="462.5,313.5 485.0,285.7 507.5,273.4 530.0,261.0 552.5,245.6 575.0,233.2 597.5,220.9 620.0,208.5 642.5,196.2 665.0,190.0 687.5,190.0 710.0,190.0 732.5,190.0 755.0,190.0 777.5,190.0 800.0,190.0 822.5,190.0 845.0,190.0 867.5,190.0 890.0,190.0 890.0,190.0 867.5,193.1 845.0,202.4 822.5,211.6 800.0,220.9 777.5,227.1 755.0,236.3 732.5,245.6 710.0,251.8 687.5,261.0 665.0,267.2 642.5,276.5 620.0,282.6 597.5,288.8 575.0,295.0 552.5,304.3 530.0,307.4 507.5,313.5 485.0,319.7 462.5,313.5" fill="#2e8b6b" opacity="0.18"/>
<polygon class="shade" points="462.5,313.5 485.0,295.0 507.5,282.6 530.0,273.4 552.5,261.0 575.0,248.7 597.5,236.3 620.0,227.1 642.5,214.7 665.0,205.4 687.5,193.1 710.0,190.0 732.5,190.0 755.0,190.0 777.5,190.0 800.0,190.0 800.0,190.0 777.5,202.4 755.0,211.6 732.5,220.9 710.0,230.1 687.5,239.4 665.0,248.7 642.5,254.9 620.0,264.1 597.5,273.4 575.0,279.6 552.5,288.8 530.0,298.1 507.5,307.4 485.0,313.5 462.5,313.5" fill="#2e8b6b" opacity="0.18"/>
<polyline class="level" points="462.5,313.5 485.0,307.4 507.5,295.0 530.0,285.7 552.5,273.4 575.0,264.1 597.5,254.9 620.0,245.6 642.5,236.3 665.0,227.1 687.5,214.7 710.0,205.4 732.5,196.2 755.0,190.0" fill="none" stroke="#1f6b52" stroke-linejoin="round"/>
<polyline class="level" points="462.5,313.5 485.0,313.5 507.5,307.4 530.0,298.1 552.5,288.8 575.0,279.6 597.5,273.4 620.0,264.1 642.5,254.9 665.0,248.7 687.5,239.4 710.0,230.1 732.5,220.9 755.0,211.6 777.5,202.4 800.0,190.0" fill="none" stroke="#1f6b52" stroke-linejoin="round"/>
<polyline class="level" points="462.5,313.5 485.0,319.7 507.5,313.5 530.0,307.4 552.5,304.3 575.0,295.0 597.5,288.8 620.0,282.6 642.5,276.5 665.0,267.2 687.5,261.0 710.0,251.8 732.5,245.6 755.0,236.3 777.5,227.1 800.0,220.9 822.5,211.6 845.0,202.4 867.5,193.1 890.0,190.0" fill="none" stroke="#1f6b52" stroke-linejoin="round"/>
<polyline class="level" points="462.5,313.5 485.0,322.8 507.5,325.9 530.0,322.8 552.5,319.7 575.0,313.5 597.5,307.4 620.0,301.2 642.5,298.1 665.0,291.9 687.5,282.6 710.0,279.6 732.5,270.3 755.0,264.1 777.5,257.9 800.0,251.8 822.5,245.6 845.0,236.3 867.5,230.1 890.0,224.0 912.5,217.8 935.0,208.5 957.5,199.3 980.0,190.0" fill="none" stroke="#1f6b52" stroke-linejoin="round"/>
</g>
<path d="M462.5,610.0 V190.0 H980.0" fill="none" stroke="#566170" stroke-dasharray="4 3"/>
<text x="470.5" y="602.0" font-size="12" fill="#566170">Forecast</text>
<path d="M755.0,190.0 V166.0" stroke="#1f6b52"/>
<circle class="finish" cx="755.0" cy="190.0" r="4" fill="#1f6b52" stroke="#ffffff"><title>in 13 weeks</title></circle>
<text x="749.0" y="178.0" text-anchor="end" font-size="13"><tspan font-weight="700" fill="#1f6b52">50%</tspan> by 19 Mar 2027</text>
<path d="M800.0,190.0 V146.0" stroke="#1f6b52"/>
<circle class="finish" cx="800.0" cy="190.0" r="4" fill="#1f6b52" stroke="#ffffff"><title>in 15 weeks</title></circle>
<text x="794.0" y="158.0" text-anchor="end" font-size="13"><tspan font-weight="700" fill="#1f6b52">70%</tspan> by 2 Apr 2027</text>
<path d="M890.0,190.0 V126.0" stroke="#1f6b52"/>
<circle class="finish" cx="890.0" cy="190.0" r="4" fill="#1f6b52" stroke="#ffffff"><title>in 19 weeks</title></circle>
<text x="884.0" y="138.0" text-anchor="end" font-size="13"><tspan font-weight="700" fill="#1f6b52">85%</tspan> by 30 Apr 2027</text>
<path d="M980.0,190.0 V106.0" stroke="#1f6b52"/>
<circle class="finish" cx="980.0" cy="190.0" r="4" fill="#1f6b52" stroke="#ffffff"><title>in 23 weeks</title></circle>
<text x="974.0" y="118.0" text-anchor="end" font-size="13"><tspan font-weight="700" fill="#1f6b52">95%</tspan> by 28 May 2027</text>

<g font-size="12" fill="#566170">
<text x="64.0" y="664.0">The fan shows work finished, less new work. It meets the dashed line, which is today's total, when nothing is left open.</text>
<text x="64.0" y="682.0">Its shades hold the middle 40%, 70% and 90% of 10,000 futures, each made of past weeks drawn at random (seed 1).</text>
</g>
<g transform="translate(1004.0 190.0)">
<rect width="16" height="16" rx="3" fill="#c9d3df"/>
<text x="24" y="13">Backlog</text>
<text x="176" y="13" text-anchor="end" font-weight="600">0</text>
</g>
<g transform="translate(1004.0 234.0)">
<rect width="16" height="16" rx="3" fill="#7ea6d8"/>
<text x="24" y="13">Doing</text>
<text x="176" y="13" text-anchor="end" font-weight="600">4</text>
</g>
<g transform="translate(1004.0 278.0)">
<rect width="16" height="16" rx="3" fill="#f2cd7e"/><rect width="16" height="16" rx="3" fill="url(#hatch)" stroke="#b3261e"/>
<text x="24" y="30" font-size="12" font-weight="600" fill="#b3261e">piling up: +26 in 4 weeks</text>
<text x="24" y="13">Review</text>
<text x="176" y="13" text-anchor="end" font-weight="600">31</text>
</g>
<g transform="translate(1004.0 322.0)">
<rect width="16" height="16" rx="3" fill="#b3a0d6"/>
<text x="24" y="13">Testing</text>
<text x="176" y="13" text-anchor="end" font-weight="600">5</text>
</g>
<g transform="translate(1004.0 366.0)">
<rect width="16" height="16" rx="3" fill="#6fb59b"/>
<text x="24" y="13">Done</text>
<text x="176" y="13" text-anchor="end" font-weight="600">96</text>
</g>

</svg>
