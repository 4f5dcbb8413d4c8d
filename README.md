# squareup

A library for C that corrects perspective and lens bowing in photographs of canvases.
