<svg xmlns="http://www.w3.org/2000/svg" width="800" height="738" viewBox="0 0 800 738" font-family="Helvetica, Arial, &#39;Liberation Sans&#39;, sans-serif">
<title>Lasagne al forno</title>
<rect width="800" height="738" fill="#f6f3ec"/>
<g><rect x="12" y="12" width="776" height="46" fill="#23201c" stroke="#23201c" shape-rendering="crispEdges"/><text x="20" y="44" text-anchor="start"><tspan font-size="24" font-weight="700" fill="#fff">Lasagne al forno</tspan><tspan font-size="16" font-weight="400" fill="#fff">   makes 12 portions</tspan></text></g>
<g><rect x="12" y="58" width="776" height="28" fill="#fff" stroke="#7d766a" shape-rendering="crispEdges"/><text x="20" y="78" text-anchor="start"><tspan font-size="16" font-weight="400" fill="#23201c">Heat the oven to 190 °C. Allergens: gluten, milk, egg, celery.</tspan></text></g>
<g><rect x="12" y="98" width="776" height="28" fill="#0b6158" stroke="#0b6158" shape-rendering="crispEdges"/><text x="20" y="118" text-anchor="start"><tspan font-size="16" font-weight="700" fill="#fff">[A]</tspan><tspan font-size="16" font-weight="700" fill="#fff"> béchamel</tspan><tspan font-size="16" font-weight="400" fill="#fff"> — make once: ¾ for step 8, ¼ for step 9</tspan></text></g>
<g><rect x="12" y="126" width="221" height="28" fill="#fff" stroke="#7d766a" shape-rendering="crispEdges"/><text x="93" y="146" text-anchor="end"><tspan font-size="16" font-weight="700" fill="#23201c">120 g</tspan></text><text x="101" y="146" text-anchor="start"><tspan font-size="16" font-weight="400" fill="#23201c">butter</tspan><tspan font-size="14" font-weight="400" fill="#5f594f"> (of 150 g)</tspan></text></g>
<g><rect x="12" y="154" width="221" height="28" fill="#fff" stroke="#7d766a" shape-rendering="crispEdges"/><text x="93" y="174" text-anchor="end"><tspan font-size="16" font-weight="700" fill="#23201c">120 g</tspan></text><text x="101" y="174" text-anchor="start"><tspan font-size="16" font-weight="400" fill="#23201c">flour</tspan></text></g>
<g><rect x="12" y="182" width="442" height="28" fill="#fff" stroke="#7d766a" shape-rendering="crispEdges"/><text x="93" y="202" text-anchor="end"><tspan font-size="16" font-weight="700" fill="#23201c">1.2 L</tspan></text><text x="101" y="202" text-anchor="start"><tspan font-size="16" font-weight="400" fill="#23201c">milk</tspan><tspan font-size="14" font-weight="400" fill="#5f594f"> (of 1.5 L)</tspan></text></g>
<g><rect x="12" y="210" width="442" height="28" fill="#fff" stroke="#7d766a" shape-rendering="crispEdges"/><text x="93" y="230" text-anchor="end"><tspan font-size="16" font-weight="700" fill="#23201c">a pinch</tspan></text><text x="101" y="230" text-anchor="start"><tspan font-size="16" font-weight="400" fill="#23201c">nutmeg</tspan></text></g>
<g><rect x="12" y="238" width="442" height="28" fill="#fff" stroke="#7d766a" shape-rendering="crispEdges"/><text x="93" y="258" text-anchor="end"><tspan font-size="16" font-weight="700" fill="#23201c">to taste</tspan></text><text x="101" y="258" text-anchor="start"><tspan font-size="16" font-weight="400" fill="#23201c">salt</tspan></text></g>
<g><rect x="233" y="126" width="221" height="56" fill="#d6efe9" stroke="#7d766a" shape-rendering="crispEdges"/><text x="343" y="160" text-anchor="middle"><tspan font-size="16" font-weight="700" fill="#0b6158">5.</tspan><tspan font-size="16" font-weight="400" fill="#23201c"> cook 2 min</tspan></text></g>
<g><rect x="454" y="126" width="334" height="140" fill="#d6efe9" stroke="#7d766a" shape-rendering="crispEdges"/><text x="621" y="192" text-anchor="middle"><tspan font-size="16" font-weight="700" fill="#0b6158">6.</tspan><tspan font-size="16" font-weight="400" fill="#23201c"> whisk in, and simmer until it coats a spoon</tspan></text><text x="621" y="212" text-anchor="middle"><tspan font-size="16" font-weight="700" fill="#b02a0c">hold back ¼ for the top</tspan></text></g>
<g><rect x="12" y="278" width="776" height="28" fill="#4a443b" stroke="#4a443b" shape-rendering="crispEdges"/><text x="20" y="298" text-anchor="start"><tspan font-size="16" font-weight="700" fill="#fff">lasagne</tspan></text></g>
<g><rect x="12" y="306" width="202" height="28" fill="#fff" stroke="#7d766a" shape-rendering="crispEdges"/><text x="93" y="326" text-anchor="end"><tspan font-size="16" font-weight="700" fill="#23201c">30 g</tspan></text><text x="101" y="326" text-anchor="start"><tspan font-size="16" font-weight="400" fill="#23201c">butter</tspan><tspan font-size="14" font-weight="400" fill="#5f594f"> (of 150 g)</tspan></text></g>
<g><rect x="12" y="334" width="202" height="28" fill="#fff" stroke="#7d766a" shape-rendering="crispEdges"/><text x="93" y="354" text-anchor="end"><tspan font-size="16" font-weight="700" fill="#23201c">2</tspan></text><text x="101" y="354" text-anchor="start"><tspan font-size="16" font-weight="400" fill="#23201c">onions,</tspan><tspan font-size="14" font-weight="400" fill="#5f594f"> diced</tspan></text></g>
<g><rect x="12" y="362" width="202" height="28" fill="#fff" stroke="#7d766a" shape-rendering="crispEdges"/><text x="93" y="382" text-anchor="end"><tspan font-size="16" font-weight="700" fill="#23201c">2</tspan></text><text x="101" y="382" text-anchor="start"><tspan font-size="16" font-weight="400" fill="#23201c">carrots,</tspan><tspan font-size="14" font-weight="400" fill="#5f594f"> diced</tspan></text></g>
<g><rect x="12" y="390" width="202" height="28" fill="#fff" stroke="#7d766a" shape-rendering="crispEdges"/><text x="93" y="410" text-anchor="end"><tspan font-size="16" font-weight="700" fill="#23201c">3 stalks</tspan></text><text x="101" y="410" text-anchor="start"><tspan font-size="16" font-weight="400" fill="#23201c">celery,</tspan><tspan font-size="14" font-weight="400" fill="#5f594f"> diced</tspan></text></g>
<g><rect x="12" y="418" width="202" height="28" fill="#fff" stroke="#7d766a" shape-rendering="crispEdges"/><text x="93" y="438" text-anchor="end"><tspan font-size="16" font-weight="700" fill="#23201c">150 g</tspan></text><text x="101" y="438" text-anchor="start"><tspan font-size="16" font-weight="400" fill="#23201c">pancetta,</tspan><tspan font-size="14" font-weight="400" fill="#5f594f"> diced</tspan></text></g>
<g><rect x="12" y="446" width="202" height="28" fill="#fff" stroke="#7d766a" shape-rendering="crispEdges"/><text x="93" y="466" text-anchor="end"><tspan font-size="16" font-weight="700" fill="#23201c">1.2 kg</tspan></text><text x="101" y="466" text-anchor="start"><tspan font-size="16" font-weight="400" fill="#23201c">beef mince</tspan></text></g>
<g><rect x="12" y="474" width="332" height="28" fill="#fff" stroke="#7d766a" shape-rendering="crispEdges"/><text x="93" y="494" text-anchor="end"><tspan font-size="16" font-weight="700" fill="#23201c">300 ml</tspan></text><text x="101" y="494" text-anchor="start"><tspan font-size="16" font-weight="400" fill="#23201c">red wine</tspan></text></g>
<g><rect x="12" y="502" width="449" height="28" fill="#fff" stroke="#7d766a" shape-rendering="crispEdges"/><text x="93" y="522" text-anchor="end"><tspan font-size="16" font-weight="700" fill="#23201c">1.4 L</tspan></text><text x="101" y="522" text-anchor="start"><tspan font-size="16" font-weight="400" fill="#23201c">passata</tspan></text></g>
<g><rect x="12" y="530" width="449" height="28" fill="#fff" stroke="#7d766a" shape-rendering="crispEdges"/><text x="93" y="550" text-anchor="end"><tspan font-size="16" font-weight="700" fill="#23201c">0.3 L</tspan></text><text x="101" y="550" text-anchor="start"><tspan font-size="16" font-weight="400" fill="#23201c">milk</tspan><tspan font-size="14" font-weight="400" fill="#5f594f"> (of 1.5 L)</tspan></text></g>
<g><rect x="12" y="558" width="449" height="28" fill="#fff" stroke="#7d766a" shape-rendering="crispEdges"/><text x="93" y="578" text-anchor="end"><tspan font-size="16" font-weight="700" fill="#23201c">to taste</tspan></text><text x="101" y="578" text-anchor="start"><tspan font-size="16" font-weight="400" fill="#23201c">salt</tspan></text></g>
<g><rect x="12" y="586" width="202" height="28" fill="#fff" stroke="#7d766a" shape-rendering="crispEdges"/><text x="93" y="606" text-anchor="end"><tspan font-size="16" font-weight="700" fill="#23201c">18 sheets</tspan></text><text x="101" y="606" text-anchor="start"><tspan font-size="16" font-weight="400" fill="#23201c">pasta</tspan></text></g>
<g><rect x="12" y="614" width="562" height="28" fill="#d6efe9" stroke="#7d766a" shape-rendering="crispEdges"/><text x="93" y="634" text-anchor="end"><tspan font-size="16" font-weight="700" fill="#23201c">¾ batch</tspan></text><text x="101" y="634" text-anchor="start"><tspan font-size="16" font-weight="700" fill="#0b6158">[A]</tspan><tspan font-size="16" font-weight="400" fill="#23201c"> béchamel</tspan></text></g>
<g><rect x="12" y="642" width="562" height="28" fill="#fff" stroke="#7d766a" shape-rendering="crispEdges"/><text x="93" y="662" text-anchor="end"><tspan font-size="16" font-weight="700" fill="#23201c">1 cup</tspan></text><text x="101" y="662" text-anchor="start"><tspan font-size="16" font-weight="400" fill="#23201c">parmesan</tspan><tspan font-size="14" font-weight="400" fill="#5f594f"> (of 1½ cups, grated)</tspan></text></g>
<g><rect x="12" y="670" width="669" height="28" fill="#d6efe9" stroke="#7d766a" shape-rendering="crispEdges"/><text x="93" y="690" text-anchor="end"><tspan font-size="16" font-weight="700" fill="#23201c">¼ batch</tspan></text><text x="101" y="690" text-anchor="start"><tspan font-size="16" font-weight="700" fill="#0b6158">[A]</tspan><tspan font-size="16" font-weight="400" fill="#23201c"> béchamel</tspan><tspan font-size="16" font-weight="700" fill="#b02a0c"> held back</tspan></text></g>
<g><rect x="12" y="698" width="669" height="28" fill="#fff" stroke="#7d766a" shape-rendering="crispEdges"/><text x="93" y="718" text-anchor="end"><tspan font-size="16" font-weight="700" fill="#23201c">½ cup</tspan></text><text x="101" y="718" text-anchor="start"><tspan font-size="16" font-weight="400" fill="#23201c">parmesan</tspan><tspan font-size="14" font-weight="400" fill="#5f594f"> (of 1½ cups, grated)</tspan></text></g>
<g><rect x="214" y="306" width="130" height="112" fill="#fbeecb" stroke="#7d766a" shape-rendering="crispEdges"/><text x="279" y="358" text-anchor="middle"><tspan font-size="16" font-weight="700" fill="#4a443b">1.</tspan><tspan font-size="16" font-weight="400" fill="#23201c"> sweat</tspan></text><text x="279" y="378" text-anchor="middle"><tspan font-size="16" font-weight="400" fill="#23201c">10 min, no color</tspan></text></g>
<g><rect x="214" y="418" width="130" height="56" fill="#fbeecb" stroke="#7d766a" shape-rendering="crispEdges"/><text x="279" y="442" text-anchor="middle"><tspan font-size="16" font-weight="700" fill="#4a443b">2.</tspan><tspan font-size="16" font-weight="400" fill="#23201c"> brown hard,</tspan></text><text x="279" y="462" text-anchor="middle"><tspan font-size="16" font-weight="400" fill="#23201c">in batches</tspan></text></g>
<g><rect x="344" y="306" width="117" height="196" fill="#fbeecb" stroke="#7d766a" shape-rendering="crispEdges"/><text x="402" y="400" text-anchor="middle"><tspan font-size="16" font-weight="700" fill="#4a443b">3.</tspan><tspan font-size="16" font-weight="400" fill="#23201c"> reduce until</tspan></text><text x="402" y="420" text-anchor="middle"><tspan font-size="16" font-weight="400" fill="#23201c">nearly dry</tspan></text></g>
<g><rect x="461" y="306" width="113" height="280" fill="#fbeecb" stroke="#7d766a" shape-rendering="crispEdges"/><text x="517" y="422" text-anchor="middle"><tspan font-size="16" font-weight="700" fill="#4a443b">4.</tspan><tspan font-size="16" font-weight="400" fill="#23201c"> simmer</tspan></text><text x="517" y="442" text-anchor="middle"><tspan font-size="16" font-weight="400" fill="#23201c">2 h, lid ajar</tspan></text><text x="517" y="462" text-anchor="middle"><tspan font-size="16" font-weight="700" fill="#b02a0c">hold back ⅛</tspan></text><text x="517" y="482" text-anchor="middle"><tspan font-size="16" font-weight="700" fill="#b02a0c">for the pass</tspan></text></g>
<g><rect x="214" y="586" width="360" height="28" fill="#fbeecb" stroke="#7d766a" shape-rendering="crispEdges"/><text x="394" y="606" text-anchor="middle"><tspan font-size="16" font-weight="700" fill="#4a443b">7.</tspan><tspan font-size="16" font-weight="400" fill="#23201c"> blanch 1 min</tspan></text></g>
<g><rect x="574" y="306" width="107" height="364" fill="#fbeecb" stroke="#7d766a" shape-rendering="crispEdges"/><text x="627" y="484" text-anchor="middle"><tspan font-size="16" font-weight="700" fill="#4a443b">8.</tspan><tspan font-size="16" font-weight="400" fill="#23201c"> build 5</tspan></text><text x="627" y="504" text-anchor="middle"><tspan font-size="16" font-weight="400" fill="#23201c">layers</tspan></text></g>
<g><rect x="681" y="306" width="107" height="420" fill="#fbeecb" stroke="#7d766a" shape-rendering="crispEdges"/><text x="734" y="502" text-anchor="middle"><tspan font-size="16" font-weight="700" fill="#4a443b">9.</tspan><tspan font-size="16" font-weight="400" fill="#23201c"> top, bake</tspan></text><text x="734" y="522" text-anchor="middle"><tspan font-size="16" font-weight="400" fill="#23201c">40 min, and</tspan></text><text x="734" y="542" text-anchor="middle"><tspan font-size="16" font-weight="400" fill="#23201c">rest 20 min</tspan></text></g>
</svg>
