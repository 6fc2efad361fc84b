<!doctype html>
<html lang="en">
<head>
  <meta charset="utf-8">
  <meta name="viewport" content="width=device-width, initial-scale=1">
  <meta name="description" content="A puzzle of ash and rain. Join and split the lakes of a crater to float each boat to its jetty.">
  <link rel="icon" href="/icon.svg">
  <title>Lakes in the Crater</title>
  %SCRIPTS%
  %STYLES%
</head>
<body></body>
</html>
