ul { margin: 0.3rem 0 0; padding: 0; list-style: none; font-size: 0.95rem }

li {
  display: flex;
  justify-content: space-between;
  align-items: baseline;
  gap: 0.4rem;
  margin: 0;
  padding: 0.15rem 0;
  border-top: 1px solid #8a5a2b30;
}

small { color: inherit; white-space: nowrap }
p { margin: 0.2rem 0 0; font-size: 0.95rem; font-style: italic }
