<style>
/* Leaves room on the page for five footnotes of six sittings each. */
body { font-size: 9pt; line-height: 1.2; }
th, td { padding: 0.6mm 0.4mm; }
footer { font-size: 8pt; }
footer p { margin: 0.5mm 0; }
</style>
