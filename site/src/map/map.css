#map {
  display: block;
  width: 100%;
  height: 100%;
  user-select: none;
}
