.who {
  --face-size: 1.9rem;
  display: inline-flex;
  align-items: center;
  gap: 0.6rem;
  font-weight: 600;
  vertical-align: middle;
}
