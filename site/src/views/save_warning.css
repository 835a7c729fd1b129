/* style.css has the rest of the page make room for this. */
p {
  position: fixed;
  z-index: 2;
  inset: 0 0 auto;
  display: flex;
  align-items: center;
  justify-content: center;
  gap: 8px;
  height: var(--warning-height);
  margin: 0;
  padding: 0 8px;
  font-size: 0.85rem;
  line-height: 1.2;
  color: white;
  background: var(--trouble);
}
