<svg xmlns='http://www.w3.org/2000/svg' width='263' height='204' viewBox='-20 -58 263 204' font-family='Arial, Helvetica, Liberation Sans, sans-serif' text-anchor='middle' fill='#1f2430'>
<rect x='-20' y='-58' width='263' height='204' fill='#fff'/>
<g class='title' font-weight='bold'><text font-size='20'><tspan x='111' y='-19'>Features by plan</tspan></text></g>
<path class='tint' d='M 66 30 A 16 16 0 0 1 82 14 L 202 14 A 16 16 0 0 1 218 30 L 218 105 A 16 16 0 0 1 202 121 L 82 121 A 16 16 0 0 1 66 105 Z' fill='#1f66c1' fill-opacity='0.08'/>
<g class='patch' fill='#fff' font-weight='bold'><path d='M 66 30 A 16 16 0 0 1 82 14 L 202 14 A 16 16 0 0 1 218 30 L 218 105 A 16 16 0 0 1 202 121 L 82 121 A 16 16 0 0 1 66 105 Z' fill='none' stroke='#1f66c1' stroke-width='2' stroke-dasharray='none'/><rect x='75' y='4' width='134' height='20' rx='10' fill='#1f66c1'/><text font-size='13'><tspan x='142' y='18'>Enterprise Cloud</tspan></text></g>
<g class='item'><rect x='121' y='32' width='42' height='24' rx='5' fill='#fff' stroke='#c9ced8'/><text font-size='13'><tspan x='142' y='48'>B…</tspan></text></g>
<g class='item'><rect x='121' y='60' width='42' height='24' rx='5' fill='#fff' stroke='#c9ced8'/><text font-size='13'><tspan x='142' y='76'>T…</tspan></text></g>
<g class='item'><rect x='121' y='88' width='42' height='24' rx='5' fill='#fff' stroke='#c9ced8'/><text font-size='13'><tspan x='142' y='104'>AI</tspan></text></g>
<g class='item'><rect x='8' y='60' width='45' height='24' rx='5' fill='#fff' stroke='#c9ced8'/><text font-size='13'><tspan x='30' y='76'>W…</tspan></text></g>
</svg>
