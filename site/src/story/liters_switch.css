.liters {
  display: flex;
  align-items: center;
  gap: 0.6rem;
  width: fit-content;
  min-height: 1.7rem;
  cursor: pointer;
}
