<svg xmlns='http://www.w3.org/2000/svg' width='374' height='302' viewBox='-20 -20 374 302' font-family='Arial, Helvetica, Liberation Sans, sans-serif' text-anchor='middle' fill='#1f2430'>
<rect x='-20' y='-20' width='374' height='302' fill='#fff'/>
<path class='tint' d='M 5 30 A 16 16 0 0 1 21 14 L 313 14 A 16 16 0 0 1 329 30 L 329 241 A 16 16 0 0 1 313 257 L 21 257 A 16 16 0 0 1 5 241 Z' fill='#1f66c1' fill-opacity='0.08'/>
<g class='patch' fill='#fff' font-weight='bold'><path d='M 5 30 A 16 16 0 0 1 21 14 L 313 14 A 16 16 0 0 1 329 30 L 329 241 A 16 16 0 0 1 313 257 L 21 257 A 16 16 0 0 1 5 241 Z' fill='none' stroke='#1f66c1' stroke-width='2' stroke-dasharray='none'/><rect x='14' y='4' width='45' height='20' rx='10' fill='#1f66c1'/><text font-size='13'><tspan x='36' y='18'>Pro</tspan></text></g>
<g class='item'><rect x='14' y='32' width='159' height='216' rx='5' fill='#fff' stroke='#c9ced8'/><text font-size='13'><tspan x='93' y='48'>Word Word Word Word</tspan><tspan font-size='0'> </tspan><tspan x='93' y='64'>Word Word Word Word</tspan><tspan font-size='0'> </tspan><tspan x='93' y='80'>Word Word Word Word</tspan><tspan font-size='0'> </tspan><tspan x='93' y='96'>Word Word Word Word</tspan><tspan font-size='0'> </tspan><tspan x='93' y='112'>Word Word Word Word</tspan><tspan font-size='0'> </tspan><tspan x='93' y='128'>Word Word Word Word</tspan><tspan font-size='0'> </tspan><tspan x='93' y='144'>Word Word Word Word</tspan><tspan font-size='0'> </tspan><tspan x='93' y='160'>Word Word Word Word</tspan><tspan font-size='0'> </tspan><tspan x='93' y='176'>Word Word Word Word</tspan><tspan font-size='0'> </tspan><tspan x='93' y='192'>Word Word Word Word</tspan><tspan font-size='0'> </tspan><tspan x='93' y='208'>Word Word Word Word</tspan><tspan font-size='0'> </tspan><tspan x='93' y='224'>Word Word Word Word</tspan><tspan font-size='0'> </tspan><tspan x='93' y='240'>Word fives</tspan></text></g>
<g class='item'><rect x='177' y='32' width='143' height='216' rx='5' fill='#fff' stroke='#c9ced8'/><text font-size='13'><tspan x='248' y='48'>Text Text Text Text</tspan><tspan font-size='0'> </tspan><tspan x='248' y='64'>Text Text Text Text</tspan><tspan font-size='0'> </tspan><tspan x='248' y='80'>Text Text Text Text</tspan><tspan font-size='0'> </tspan><tspan x='248' y='96'>Text Text Text Text</tspan><tspan font-size='0'> </tspan><tspan x='248' y='112'>Text Text Text Text</tspan><tspan font-size='0'> </tspan><tspan x='248' y='128'>Text Text Text Text</tspan><tspan font-size='0'> </tspan><tspan x='248' y='144'>Text Text Text Text</tspan><tspan font-size='0'> </tspan><tspan x='248' y='160'>Text Text Text Text</tspan><tspan font-size='0'> </tspan><tspan x='248' y='176'>Text Text Text Text</tspan><tspan font-size='0'> </tspan><tspan x='248' y='192'>Text Text Text Text</tspan><tspan font-size='0'> </tspan><tspan x='248' y='208'>Text Text Text Text</tspan><tspan font-size='0'> </tspan><tspan x='248' y='224'>Text Text Text Text</tspan><tspan font-size='0'> </tspan><tspan x='248' y='240'>Text sixt…: 10</tspan></text></g>
</svg>
