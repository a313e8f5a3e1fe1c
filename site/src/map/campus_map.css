.campus {
  position: relative;
  min-height: 0;
  overflow: hidden;
  background: radial-gradient(ellipse at 50% 45%, #101e2b, var(--night) 85%);
}

#map { overflow: visible; user-select: none }
