# Crowded Webcast Chat

A chat server for huge audiences that gives each viewer a readable selection of comments while
keeping conversations intact.
