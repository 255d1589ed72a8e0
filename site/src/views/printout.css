@media screen {
  .printout { display: none }
}

.printout { font-size: 11pt; color: black; print-color-adjust: exact }
header { padding-bottom: 10pt; border-bottom: 2pt solid }
h1 { font-size: 22pt }
h2 { font-size: 15pt }

ol.bare { margin-bottom: 14pt }

ol li {
  display: grid;
  grid-template-columns: 66pt minmax(0, 1fr) fit-content(25%);
  align-items: center;
  gap: 14pt;
  padding-block: 8pt;
  border-bottom: 0.5pt solid #999;
  break-inside: avoid;
  overflow-wrap: anywhere;
}

.cue { margin-top: 3pt; font: italic 12pt var(--font-heading) }
.mark { padding: 3pt 7pt; border: 1pt solid; border-radius: 3pt }

.register {
  display: grid;
  grid-template-columns: repeat(5, 1fr);
  gap: 6pt;
  margin-top: 6pt;
  overflow-wrap: anywhere;
}

.register li::before {
  content: "";
  display: inline-block;
  width: 10pt;
  height: 10pt;
  margin-right: 6pt;
  border: 1pt solid;
}

.others { margin-top: 14pt; border-bottom: 0.5pt solid #999 }
