<svg xmlns='http://www.w3.org/2000/svg' class='plain' width='1238' height='1808' viewBox='0 0 1238 1808'>
<title>Cortical bone screw, 32 mm</title>
<style>
text { font: 12px "DejaVu Sans Mono", Menlo, Consolas, monospace; fill: currentColor }
.title { font-size: 20px; font-weight: bold }
.heading { font-size: 14px; font-weight: bold }
.middle { text-anchor: middle }
.strong { font-weight: bold }
.note { white-space: pre }
.plain { color: #26323f }
.quiet { color: #5d6977 }
.passing { color: #19724a }
.exceeding { color: #c4231b }
.unchained { color: #94600a }
.page { fill: #f1f3f5 }
.paper { fill: #fff }
.card { fill: #fff; stroke: #cfd5dc }
.card.exceeding, .card.unchained { stroke: currentColor; stroke-width: 2 }
.tint { fill: currentColor; fill-opacity: 0.1 }
.solid { fill: currentColor }
.surface { stroke: #c3cad3 }
.limit { stroke: #26323f; stroke-dasharray: 2 2 }
.shaft { stroke: currentColor; stroke-width: 1.5 }
.exceeding .shaft { stroke-width: 3 }
.gap .shaft { stroke-dasharray: 5 5 }
.version rect { fill: #fff; stroke: currentColor; stroke-width: 1.5 }
.version text { font-size: 11px; text-anchor: middle }
.finished rect { fill: currentColor }
.finished text, .reversed { fill: #fff; font-weight: bold }
</style>
<rect class='page' width='1238' height='1808'/>
<text class='title' x='20' y='36'>Cortical bone screw, 32 mm</text>
<text x='20' y='58'>5 requirements: 2 passing, 2 exceeding, 1 with no chain.</text>
<g transform='translate(20 76)'>
<rect class='card plain' width='1198' height='377'/>
<g class='plain'>
<rect class='tint' width='1198' height='34'/>
<rect class='solid' width='96' height='34'/>
<text class='middle reversed' x='48' y='21'>PLAN</text>
<text class='heading' x='110' y='22'>what each cut is measured from</text>
</g>
<g transform='translate(20 44)'>
<text class='middle quiet' x='23' y='12'>tip</text>
<line class='surface' x1='23' y1='20' x2='23' y2='323'/>
<text class='middle quiet' x='175' y='12'>mark</text>
<line class='surface' x1='175' y1='20' x2='175' y2='323'/>
<text class='middle quiet' x='251' y='12'>runout</text>
<line class='surface' x1='251' y1='20' x2='251' y2='323'/>
<text class='middle quiet' x='447' y='12'>neck</text>
<line class='surface' x1='447' y1='20' x2='447' y2='323'/>
<text class='middle quiet' x='591' y='12'>underhead</text>
<line class='surface' x1='591' y1='20' x2='591' y2='323'/>
<text class='middle quiet' x='670' y='12'>socket</text>
<line class='surface' x1='670' y1='20' x2='670' y2='323'/>
<text class='middle quiet' x='814' y='12'>crown</text>
<line class='surface' x1='814' y1='20' x2='814' y2='323'/>
<g class='step plain'><rect class='paper' x='367' y='26' width='102' height='36'/><text class='middle strong' x='418' y='38'>stock</text><text class='middle' x='418' y='59'>34.000 ±0.500</text><line class='shaft' x1='32' y1='44' x2='796' y2='44'/><path class='solid' d='M805 44 l-10 -5 v10 z'/><g class='version gone'><rect x='14' y='35' width='18' height='18' rx='9'/><text x='23' y='48'>0</text></g><g class='version gone'><rect x='805' y='35' width='18' height='18' rx='9'/><text x='814' y='48'>0</text></g></g>
<g class='step plain'><rect class='paper' x='367' y='76' width='102' height='36'/><text class='middle strong' x='418' y='88'>op 10</text><text class='middle' x='418' y='109'>33.000 ±0.100</text><line class='shaft' x1='32' y1='94' x2='796' y2='94'/><path class='solid' d='M805 94 l-10 -5 v10 z'/><g class='version gone'><rect x='14' y='85' width='18' height='18' rx='9'/><text x='23' y='98'>0</text></g><g class='version gone'><rect x='805' y='85' width='18' height='18' rx='9'/><text x='814' y='98'>1</text></g></g>
<g class='step exceeding'><rect class='paper' x='655' y='126' width='94' height='36'/><text class='middle strong' x='702' y='138'>op 20</text><text class='middle' x='702' y='159'>5.400 ±0.050</text><line class='shaft' x1='805' y1='144' x2='609' y2='144'/><path class='solid' d='M600 144 l10 -5 v10 z'/><g class='version gone'><rect x='805' y='135' width='18' height='18' rx='9'/><text x='814' y='148'>1</text></g><g class='version finished'><rect x='582' y='135' width='18' height='18' rx='9'/><text x='591' y='148'>1</text></g></g>
<g class='step exceeding'><rect class='paper' x='583' y='176' width='94' height='36'/><text class='middle strong' x='630' y='188'>op 20</text><text class='middle' x='630' y='209'>9.400 ±0.030</text><line class='shaft' x1='805' y1='194' x2='465' y2='194'/><path class='solid' d='M456 194 l10 -5 v10 z'/><g class='version gone'><rect x='805' y='185' width='18' height='18' rx='9'/><text x='814' y='198'>1</text></g><g class='version finished'><rect x='438' y='185' width='18' height='18' rx='9'/><text x='447' y='198'>1</text></g></g>
<g class='step exceeding'><rect class='paper' x='695' y='226' width='94' height='36'/><text class='middle strong' x='742' y='238'>op 30</text><text class='middle' x='742' y='259'>3.200 ±0.030</text><line class='shaft' x1='805' y1='244' x2='688' y2='244'/><path class='solid' d='M679 244 l10 -5 v10 z'/><g class='version gone'><rect x='805' y='235' width='18' height='18' rx='9'/><text x='814' y='248'>1</text></g><g class='version finished'><rect x='661' y='235' width='18' height='18' rx='9'/><text x='670' y='248'>1</text></g></g>
<g class='step exceeding'><rect class='paper' x='256' y='226' width='102' height='36'/><text class='middle strong' x='307' y='238'>op 40</text><text class='middle' x='307' y='259'>27.000 ±0.050</text><line class='shaft' x1='582' y1='244' x2='41' y2='244'/><path class='solid' d='M32 244 l10 -5 v10 z'/><g class='version finished'><rect x='582' y='235' width='18' height='18' rx='9'/><text x='591' y='248'>1</text></g><g class='version finished'><rect x='14' y='235' width='18' height='18' rx='9'/><text x='23' y='248'>1</text></g></g>
<g class='step exceeding'><rect class='paper' x='86' y='276' width='102' height='36'/><text class='middle strong' x='137' y='288'>op 50</text><text class='middle' x='137' y='309'>20.000 ±0.100</text><line class='shaft' x1='32' y1='294' x2='233' y2='294'/><path class='solid' d='M242 294 l-10 -5 v10 z'/><g class='version finished'><rect x='14' y='285' width='18' height='18' rx='9'/><text x='23' y='298'>1</text></g><g class='version finished'><rect x='242' y='285' width='18' height='18' rx='9'/><text x='251' y='298'>1</text></g></g>
<g class='step exceeding'><rect class='paper' x='655' y='276' width='94' height='36'/><text class='middle strong' x='702' y='288'>op 60</text><text class='middle' x='702' y='309'>5.000 ±0.020</text><line class='shaft' x1='600' y1='294' x2='796' y2='294'/><path class='solid' d='M805 294 l-10 -5 v10 z'/><g class='version finished'><rect x='582' y='285' width='18' height='18' rx='9'/><text x='591' y='298'>1</text></g><g class='version finished'><rect x='805' y='285' width='18' height='18' rx='9'/><text x='814' y='298'>2</text></g></g>
</g>
<g transform='translate(885 44)'>
<text class='note quiet' y='12'>An arrow runs from a datum to the</text>
<text class='note quiet' y='30'>surface that&#39;s cut. Read each line</text>
<text class='note quiet' y='48'>downward for the order of its cuts.</text>
<text class='note quiet' y='66'></text>
<text class='note quiet' y='84'>A circle counts a surface&#39;s cuts so far.</text>
<text class='note quiet' y='102'>It&#39;s hollow if that version is cut away.</text>
<text class='note quiet' y='120'></text>
<text class='note quiet' y='138'>Sizes are in mm, and not to scale.</text>
<text class='note exceeding' y='156'>Red cuts are in a chain that exceeds.</text>
</g>
</g>
<g transform='translate(20 473)'>
<rect class='card passing' width='1198' height='177'/>
<g class='passing'>
<rect class='tint' width='1198' height='34'/>
<rect class='solid' width='96' height='34'/>
<text class='middle reversed' x='48' y='21'>PASS</text>
<text class='heading' x='110' y='22'>overall length (tip to crown)</text>
</g>
<g transform='translate(20 44)'>
<text class='middle quiet' x='23' y='12'>tip</text>
<line class='surface' x1='23' y1='20' x2='23' y2='123'/>
<text class='middle quiet' x='175' y='12'>mark</text>
<line class='surface' x1='175' y1='20' x2='175' y2='123'/>
<text class='middle quiet' x='251' y='12'>runout</text>
<line class='surface' x1='251' y1='20' x2='251' y2='123'/>
<text class='middle quiet' x='447' y='12'>neck</text>
<line class='surface' x1='447' y1='20' x2='447' y2='123'/>
<text class='middle quiet' x='591' y='12'>underhead</text>
<line class='surface' x1='591' y1='20' x2='591' y2='123'/>
<text class='middle quiet' x='670' y='12'>socket</text>
<line class='surface' x1='670' y1='20' x2='670' y2='123'/>
<text class='middle quiet' x='814' y='12'>crown</text>
<line class='surface' x1='814' y1='20' x2='814' y2='123'/>
<g class='requirement plain'><rect class='paper' x='367' y='26' width='102' height='36'/><text class='middle strong' x='418' y='38'>need</text><text class='middle' x='418' y='59'>32.000 ±0.100</text><line class='shaft' x1='41' y1='44' x2='796' y2='44'/><path class='solid' d='M805 44 l-10 -5 v10 z'/><path class='solid' d='M32 44 l10 -5 v10 z'/><g class='version finished'><rect x='14' y='35' width='18' height='18' rx='9'/><text x='23' y='48'>1</text></g><g class='version finished'><rect x='805' y='35' width='18' height='18' rx='9'/><text x='814' y='48'>2</text></g></g>
<g class='step passing'><rect class='paper' x='256' y='76' width='102' height='36'/><text class='middle strong' x='307' y='88'>+ op 40</text><text class='middle' x='307' y='109'>27.000 ±0.050</text><line class='shaft' x1='582' y1='94' x2='41' y2='94'/><path class='solid' d='M32 94 l10 -5 v10 z'/><g class='version finished'><rect x='582' y='85' width='18' height='18' rx='9'/><text x='591' y='98'>1</text></g><g class='version finished'><rect x='14' y='85' width='18' height='18' rx='9'/><text x='23' y='98'>1</text></g></g>
<g class='step passing'><rect class='paper' x='655' y='76' width='94' height='36'/><text class='middle strong' x='702' y='88'>+ op 60</text><text class='middle' x='702' y='109'>5.000 ±0.020</text><line class='shaft' x1='600' y1='94' x2='796' y2='94'/><path class='solid' d='M805 94 l-10 -5 v10 z'/><g class='version finished'><rect x='582' y='85' width='18' height='18' rx='9'/><text x='591' y='98'>1</text></g><g class='version finished'><rect x='805' y='85' width='18' height='18' rx='9'/><text x='814' y='98'>2</text></g></g>
</g>
<g transform='translate(885 44)'>
<text class='note plain' y='12'>allowed     31.900 to 32.100</text>
<g class='quiet'><rect class='solid' x='0' y='21' width='280' height='12'/></g><g class='passing'><rect class='solid' x='42' y='39' width='196' height='12'/></g><line class='limit' x1='0' y1='21' x2='0' y2='55'/>
<line class='limit' x1='280' y1='21' x2='280' y2='55'/>
<text class='note passing' y='70'>worst case  31.930 to 32.070</text>
<text class='note strong passing' y='88'>It has 0.030 to spare.</text>
<text class='note quiet' y='106'>2 shared steps cancel.</text>
</g>
</g>
<g transform='translate(20 670)'>
<rect class='card passing' width='1198' height='227'/>
<g class='passing'>
<rect class='tint' width='1198' height='34'/>
<rect class='solid' width='96' height='34'/>
<text class='middle reversed' x='48' y='21'>PASS</text>
<text class='heading' x='110' y='22'>neck length (neck to underhead)</text>
</g>
<g transform='translate(20 44)'>
<text class='middle quiet' x='23' y='12'>tip</text>
<line class='surface' x1='23' y1='20' x2='23' y2='173'/>
<text class='middle quiet' x='175' y='12'>mark</text>
<line class='surface' x1='175' y1='20' x2='175' y2='173'/>
<text class='middle quiet' x='251' y='12'>runout</text>
<line class='surface' x1='251' y1='20' x2='251' y2='173'/>
<text class='middle quiet' x='447' y='12'>neck</text>
<line class='surface' x1='447' y1='20' x2='447' y2='173'/>
<text class='middle quiet' x='591' y='12'>underhead</text>
<line class='surface' x1='591' y1='20' x2='591' y2='173'/>
<text class='middle quiet' x='670' y='12'>socket</text>
<line class='surface' x1='670' y1='20' x2='670' y2='173'/>
<text class='middle quiet' x='814' y='12'>crown</text>
<line class='surface' x1='814' y1='20' x2='814' y2='173'/>
<g class='requirement plain'><rect class='paper' x='472' y='26' width='94' height='36'/><text class='middle strong' x='519' y='38'>need</text><text class='middle' x='519' y='59'>4.000 ±0.100</text><line class='shaft' x1='465' y1='44' x2='573' y2='44'/><path class='solid' d='M582 44 l-10 -5 v10 z'/><path class='solid' d='M456 44 l10 -5 v10 z'/><g class='version finished'><rect x='438' y='35' width='18' height='18' rx='9'/><text x='447' y='48'>1</text></g><g class='version finished'><rect x='582' y='35' width='18' height='18' rx='9'/><text x='591' y='48'>1</text></g></g>
<g class='step passing'><rect class='paper' x='583' y='76' width='94' height='36'/><text class='middle strong' x='630' y='88'>+ op 20</text><text class='middle' x='630' y='109'>9.400 ±0.030</text><line class='shaft' x1='805' y1='94' x2='465' y2='94'/><path class='solid' d='M456 94 l10 -5 v10 z'/><g class='version gone'><rect x='805' y='85' width='18' height='18' rx='9'/><text x='814' y='98'>1</text></g><g class='version finished'><rect x='438' y='85' width='18' height='18' rx='9'/><text x='447' y='98'>1</text></g></g>
<g class='step passing'><rect class='paper' x='655' y='126' width='94' height='36'/><text class='middle strong' x='702' y='138'>- op 20</text><text class='middle' x='702' y='159'>5.400 ±0.050</text><line class='shaft' x1='805' y1='144' x2='609' y2='144'/><path class='solid' d='M600 144 l10 -5 v10 z'/><line class='shaft' x1='814' y1='103' x2='814' y2='144'/><g class='version gone'><rect x='805' y='135' width='18' height='18' rx='9'/><text x='814' y='148'>1</text></g><g class='version finished'><rect x='582' y='135' width='18' height='18' rx='9'/><text x='591' y='148'>1</text></g></g>
</g>
<g transform='translate(885 44)'>
<text class='note plain' y='12'>allowed     3.900 to 4.100</text>
<g class='quiet'><rect class='solid' x='0' y='21' width='280' height='12'/></g><g class='passing'><rect class='solid' x='28' y='39' width='224' height='12'/></g><line class='limit' x1='0' y1='21' x2='0' y2='55'/>
<line class='limit' x1='280' y1='21' x2='280' y2='55'/>
<text class='note passing' y='70'>worst case  3.920 to 4.080</text>
<text class='note strong passing' y='88'>It has 0.020 to spare.</text>
<text class='note quiet' y='106'>1 shared step cancels.</text>
</g>
</g>
<g transform='translate(20 917)'>
<rect class='card exceeding' width='1198' height='277'/>
<g class='exceeding'>
<rect class='tint' width='1198' height='34'/>
<rect class='solid' width='96' height='34'/>
<text class='middle reversed' x='48' y='21'>EXCEEDS</text>
<text class='heading' x='110' y='22'>socket depth (socket to crown)</text>
</g>
<g transform='translate(20 44)'>
<text class='middle quiet' x='23' y='12'>tip</text>
<line class='surface' x1='23' y1='20' x2='23' y2='223'/>
<text class='middle quiet' x='175' y='12'>mark</text>
<line class='surface' x1='175' y1='20' x2='175' y2='223'/>
<text class='middle quiet' x='251' y='12'>runout</text>
<line class='surface' x1='251' y1='20' x2='251' y2='223'/>
<text class='middle quiet' x='447' y='12'>neck</text>
<line class='surface' x1='447' y1='20' x2='447' y2='223'/>
<text class='middle quiet' x='591' y='12'>underhead</text>
<line class='surface' x1='591' y1='20' x2='591' y2='223'/>
<text class='middle quiet' x='670' y='12'>socket</text>
<line class='surface' x1='670' y1='20' x2='670' y2='223'/>
<text class='middle quiet' x='814' y='12'>crown</text>
<line class='surface' x1='814' y1='20' x2='814' y2='223'/>
<g class='requirement plain'><rect class='paper' x='695' y='26' width='94' height='36'/><text class='middle strong' x='742' y='38'>need</text><text class='middle' x='742' y='59'>2.800 ±0.050</text><line class='shaft' x1='688' y1='44' x2='796' y2='44'/><path class='solid' d='M805 44 l-10 -5 v10 z'/><path class='solid' d='M679 44 l10 -5 v10 z'/><g class='version finished'><rect x='661' y='35' width='18' height='18' rx='9'/><text x='670' y='48'>1</text></g><g class='version finished'><rect x='805' y='35' width='18' height='18' rx='9'/><text x='814' y='48'>2</text></g></g>
<g class='step exceeding'><rect class='paper' x='695' y='76' width='94' height='36'/><text class='middle strong' x='742' y='88'>+ op 30</text><text class='middle' x='742' y='109'>3.200 ±0.030</text><line class='shaft' x1='805' y1='94' x2='688' y2='94'/><path class='solid' d='M679 94 l10 -5 v10 z'/><g class='version gone'><rect x='805' y='85' width='18' height='18' rx='9'/><text x='814' y='98'>1</text></g><g class='version finished'><rect x='661' y='85' width='18' height='18' rx='9'/><text x='670' y='98'>1</text></g></g>
<g class='step exceeding'><rect class='paper' x='655' y='126' width='94' height='36'/><text class='middle strong' x='702' y='138'>- op 20</text><text class='middle' x='702' y='159'>5.400 ±0.050</text><line class='shaft' x1='805' y1='144' x2='609' y2='144'/><path class='solid' d='M600 144 l10 -5 v10 z'/><line class='shaft' x1='814' y1='103' x2='814' y2='144'/><g class='version gone'><rect x='805' y='135' width='18' height='18' rx='9'/><text x='814' y='148'>1</text></g><g class='version finished'><rect x='582' y='135' width='18' height='18' rx='9'/><text x='591' y='148'>1</text></g></g>
<g class='step exceeding'><rect class='paper' x='655' y='176' width='94' height='36'/><text class='middle strong' x='702' y='188'>+ op 60</text><text class='middle' x='702' y='209'>5.000 ±0.020</text><line class='shaft' x1='600' y1='194' x2='796' y2='194'/><path class='solid' d='M805 194 l-10 -5 v10 z'/><line class='shaft' x1='591' y1='153' x2='591' y2='194'/><g class='version finished'><rect x='582' y='185' width='18' height='18' rx='9'/><text x='591' y='198'>1</text></g><g class='version finished'><rect x='805' y='185' width='18' height='18' rx='9'/><text x='814' y='198'>2</text></g></g>
</g>
<g transform='translate(885 44)'>
<text class='note plain' y='12'>allowed     2.750 to 2.850</text>
<g class='quiet'><rect class='solid' x='70' y='21' width='140' height='12'/></g><g class='exceeding'><rect class='solid' x='0' y='39' width='280' height='12'/></g><line class='limit' x1='70' y1='21' x2='70' y2='55'/>
<line class='limit' x1='210' y1='21' x2='210' y2='55'/>
<text class='note exceeding' y='70'>worst case  2.700 to 2.900</text>
<text class='note strong exceeding' y='88'>It could be 0.050 short or 0.050 long.</text>
<text class='note quiet' y='106'>1 shared step cancels.</text>
</g>
</g>
<g transform='translate(20 1214)'>
<rect class='card exceeding' width='1198' height='277'/>
<g class='exceeding'>
<rect class='tint' width='1198' height='34'/>
<rect class='solid' width='96' height='34'/>
<text class='middle reversed' x='48' y='21'>EXCEEDS</text>
<text class='heading' x='110' y='22'>plain shank (runout to neck)</text>
</g>
<g transform='translate(20 44)'>
<text class='middle quiet' x='23' y='12'>tip</text>
<line class='surface' x1='23' y1='20' x2='23' y2='223'/>
<text class='middle quiet' x='175' y='12'>mark</text>
<line class='surface' x1='175' y1='20' x2='175' y2='223'/>
<text class='middle quiet' x='251' y='12'>runout</text>
<line class='surface' x1='251' y1='20' x2='251' y2='223'/>
<text class='middle quiet' x='447' y='12'>neck</text>
<line class='surface' x1='447' y1='20' x2='447' y2='223'/>
<text class='middle quiet' x='591' y='12'>underhead</text>
<line class='surface' x1='591' y1='20' x2='591' y2='223'/>
<text class='middle quiet' x='670' y='12'>socket</text>
<line class='surface' x1='670' y1='20' x2='670' y2='223'/>
<text class='middle quiet' x='814' y='12'>crown</text>
<line class='surface' x1='814' y1='20' x2='814' y2='223'/>
<g class='requirement plain'><rect class='paper' x='276' y='26' width='146' height='36'/><text class='middle strong' x='349' y='38'>need</text><text class='middle' x='349' y='59'>3.000 +0.300/-0.200</text><line class='shaft' x1='269' y1='44' x2='429' y2='44'/><path class='solid' d='M438 44 l-10 -5 v10 z'/><path class='solid' d='M260 44 l10 -5 v10 z'/><g class='version finished'><rect x='242' y='35' width='18' height='18' rx='9'/><text x='251' y='48'>1</text></g><g class='version finished'><rect x='438' y='35' width='18' height='18' rx='9'/><text x='447' y='48'>1</text></g></g>
<g class='step exceeding'><rect class='paper' x='86' y='76' width='102' height='36'/><text class='middle strong' x='137' y='88'>- op 50</text><text class='middle' x='137' y='109'>20.000 ±0.100</text><line class='shaft' x1='32' y1='94' x2='233' y2='94'/><path class='solid' d='M242 94 l-10 -5 v10 z'/><g class='version finished'><rect x='14' y='85' width='18' height='18' rx='9'/><text x='23' y='98'>1</text></g><g class='version finished'><rect x='242' y='85' width='18' height='18' rx='9'/><text x='251' y='98'>1</text></g></g>
<g class='step exceeding'><rect class='paper' x='256' y='126' width='102' height='36'/><text class='middle strong' x='307' y='138'>+ op 40</text><text class='middle' x='307' y='159'>27.000 ±0.050</text><line class='shaft' x1='582' y1='144' x2='41' y2='144'/><path class='solid' d='M32 144 l10 -5 v10 z'/><line class='shaft' x1='23' y1='103' x2='23' y2='144'/><g class='version finished'><rect x='582' y='135' width='18' height='18' rx='9'/><text x='591' y='148'>1</text></g><g class='version finished'><rect x='14' y='135' width='18' height='18' rx='9'/><text x='23' y='148'>1</text></g></g>
<g class='step exceeding'><rect class='paper' x='655' y='126' width='94' height='36'/><text class='middle strong' x='702' y='138'>+ op 20</text><text class='middle' x='702' y='159'>5.400 ±0.050</text><line class='shaft' x1='805' y1='144' x2='609' y2='144'/><path class='solid' d='M600 144 l10 -5 v10 z'/><g class='version gone'><rect x='805' y='135' width='18' height='18' rx='9'/><text x='814' y='148'>1</text></g><g class='version finished'><rect x='582' y='135' width='18' height='18' rx='9'/><text x='591' y='148'>1</text></g></g>
<g class='step exceeding'><rect class='paper' x='583' y='176' width='94' height='36'/><text class='middle strong' x='630' y='188'>- op 20</text><text class='middle' x='630' y='209'>9.400 ±0.030</text><line class='shaft' x1='805' y1='194' x2='465' y2='194'/><path class='solid' d='M456 194 l10 -5 v10 z'/><line class='shaft' x1='814' y1='153' x2='814' y2='194'/><g class='version gone'><rect x='805' y='185' width='18' height='18' rx='9'/><text x='814' y='198'>1</text></g><g class='version finished'><rect x='438' y='185' width='18' height='18' rx='9'/><text x='447' y='198'>1</text></g></g>
</g>
<g transform='translate(885 44)'>
<text class='note plain' y='12'>allowed     2.800 to 3.300</text>
<g class='quiet'><rect class='solid' x='15' y='21' width='265' height='12'/></g><g class='exceeding'><rect class='solid' x='0' y='39' width='243' height='12'/></g><line class='limit' x1='15' y1='21' x2='15' y2='55'/>
<line class='limit' x1='280' y1='21' x2='280' y2='55'/>
<text class='note exceeding' y='70'>worst case  2.770 to 3.230</text>
<text class='note strong exceeding' y='88'>It could be 0.030 short.</text>
<text class='note quiet' y='106'>1 shared step cancels.</text>
</g>
</g>
<g transform='translate(20 1511)'>
<rect class='card unchained' width='1198' height='277'/>
<g class='unchained'>
<rect class='tint' width='1198' height='34'/>
<rect class='solid' width='96' height='34'/>
<text class='middle reversed' x='48' y='21'>NO CHAIN</text>
<text class='heading' x='110' y='22'>depth mark (tip to mark)</text>
</g>
<g transform='translate(20 44)'>
<text class='middle quiet' x='23' y='12'>tip</text>
<line class='surface' x1='23' y1='20' x2='23' y2='223'/>
<text class='middle quiet' x='175' y='12'>mark</text>
<line class='surface' x1='175' y1='20' x2='175' y2='223'/>
<text class='middle quiet' x='251' y='12'>runout</text>
<line class='surface' x1='251' y1='20' x2='251' y2='223'/>
<text class='middle quiet' x='447' y='12'>neck</text>
<line class='surface' x1='447' y1='20' x2='447' y2='223'/>
<text class='middle quiet' x='591' y='12'>underhead</text>
<line class='surface' x1='591' y1='20' x2='591' y2='223'/>
<text class='middle quiet' x='670' y='12'>socket</text>
<line class='surface' x1='670' y1='20' x2='670' y2='223'/>
<text class='middle quiet' x='814' y='12'>crown</text>
<line class='surface' x1='814' y1='20' x2='814' y2='223'/>
<g class='requirement plain'><rect class='paper' x='48' y='26' width='102' height='36'/><text class='middle strong' x='99' y='38'>need</text><text class='middle' x='99' y='59'>10.000 ±0.500</text><line class='shaft' x1='41' y1='44' x2='157' y2='44'/><path class='solid' d='M166 44 l-10 -5 v10 z'/><path class='solid' d='M32 44 l10 -5 v10 z'/><g class='version finished'><rect x='14' y='35' width='18' height='18' rx='9'/><text x='23' y='48'>1</text></g><g class='version finished'><rect x='166' y='35' width='18' height='18' rx='9'/><text x='175' y='48'>0</text></g></g>
<g class='step unchained'><rect class='paper' x='256' y='76' width='102' height='36'/><text class='middle strong' x='307' y='88'>+ op 40</text><text class='middle' x='307' y='109'>27.000 ±0.050</text><line class='shaft' x1='582' y1='94' x2='41' y2='94'/><path class='solid' d='M32 94 l10 -5 v10 z'/><g class='version finished'><rect x='582' y='85' width='18' height='18' rx='9'/><text x='591' y='98'>1</text></g><g class='version finished'><rect x='14' y='85' width='18' height='18' rx='9'/><text x='23' y='98'>1</text></g></g>
<g class='step unchained'><rect class='paper' x='655' y='76' width='94' height='36'/><text class='middle strong' x='702' y='88'>+ op 20</text><text class='middle' x='702' y='109'>5.400 ±0.050</text><line class='shaft' x1='805' y1='94' x2='609' y2='94'/><path class='solid' d='M600 94 l10 -5 v10 z'/><g class='version gone'><rect x='805' y='85' width='18' height='18' rx='9'/><text x='814' y='98'>1</text></g><g class='version finished'><rect x='582' y='85' width='18' height='18' rx='9'/><text x='591' y='98'>1</text></g></g>
<g class='step unchained'><rect class='paper' x='367' y='126' width='102' height='36'/><text class='middle strong' x='418' y='138'>- op 10</text><text class='middle' x='418' y='159'>33.000 ±0.100</text><line class='shaft' x1='32' y1='144' x2='796' y2='144'/><path class='solid' d='M805 144 l-10 -5 v10 z'/><line class='shaft' x1='814' y1='103' x2='814' y2='144'/><g class='version gone'><rect x='14' y='135' width='18' height='18' rx='9'/><text x='23' y='148'>0</text></g><g class='version gone'><rect x='805' y='135' width='18' height='18' rx='9'/><text x='814' y='148'>1</text></g></g>
<g class='gap unchained'><rect class='paper' x='70' y='176' width='58' height='36'/><text class='middle strong' x='99' y='188'>no link</text><text class='middle' x='99' y='209'>?</text><line class='shaft' x1='32' y1='194' x2='166' y2='194'/><line class='shaft' x1='23' y1='153' x2='23' y2='194'/><g class='version gone'><rect x='14' y='185' width='18' height='18' rx='9'/><text x='23' y='198'>0</text></g><g class='version finished'><rect x='166' y='185' width='18' height='18' rx='9'/><text x='175' y='198'>0</text></g></g>
</g>
<g transform='translate(885 44)'>
<text class='note plain' y='12'>allowed     9.500 to 10.500</text>
<text class='note strong unchained' y='30'>Nothing ties tip v0 to mark v0.</text>
</g>
</g>
</svg>
