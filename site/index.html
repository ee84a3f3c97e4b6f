<!doctype html>
<html lang="en">
<head>
  <meta charset="utf-8">
  <meta name="viewport" content="width=device-width, initial-scale=1">
  <title>Sequencing Pool Shares</title>
  <meta name="description" content="Divides a sequencing run among samples, and turns the shares into volumes that can really be pipetted.">
  %SCRIPTS%
  %STYLES%
</head>
<body></body>
</html>
