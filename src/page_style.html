<style>
@page { size: A4 portrait; margin: 12mm; }
body { max-width: 186mm; margin: 0 auto; color: #111; background: #fff; font: 9.5pt system-ui, sans-serif; }
h1, h2 { margin: 0; text-align: center; }
h1 { margin-top: 4mm; font-size: 20pt; color: #14532d; }
h2 { margin: 1mm 0 4mm; font-size: 13pt; font-weight: normal; }
table { width: 100%; border-collapse: collapse; font-variant-numeric: tabular-nums; }
table, thead, tr { -webkit-print-color-adjust: exact; print-color-adjust: exact; }
th, td { padding: 0.9mm 0.5mm; border-bottom: 0.2mm solid #ccc; text-align: center; white-space: nowrap; }
colgroup { border-left: 0.2mm solid #888; border-right: 0.2mm solid #888; }
thead th { border: 0; color: #fff; background: #14532d; }
thead tr + tr th { font-size: 8pt; font-weight: normal; }
tbody th { font-weight: normal; }
.friday { background: #e3f1e7; }
.gathering { font-weight: bold; }
footer { margin-top: 3mm; font-size: 8.5pt; }
footer p { margin: 0.8mm 0; }
</style>
